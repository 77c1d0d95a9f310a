// Estimates the true rate of random events from a counter that goes blind after each one.

pub module

import ./core/problem
import ./core/recording as recordings

pub type Interval = recordings.Interval
pub type Problem = problem.Problem
pub type Recording = recordings.Recording
pub type Window = recordings.Window
