# outward
Interval arithmetic on half floats, as a Stet package. The exact real result always lies inside the interval.
