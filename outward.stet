// Interval arithmetic on half floats. The exact real result always lies inside the interval.

pub module
