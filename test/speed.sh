#!/bin/sh
# A script that's written in Stet isn't optimized, so this builds the benchmark first.
set -eu

mkdir -p tmp
stet build bench/main.stet -o tmp/bench --quiet
tmp/bench
