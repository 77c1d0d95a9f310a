# Notes

## Rules that must always hold
1. The raw count is exactly the number of events that I recorded in the stretch that was averaged.
2. Before the background is subtracted, the corrected rate is never below the observed one.
3. When two true rates could explain my reading, I'm given both.
4. Near saturation I'm given a lower bound, and never a figure that looks exact.
5. The true rate is inside the range that I'm given at least as often as the confidence says.
6. I'm told that my precision was reached only if it was, and scarcer events are averaged for longer.
