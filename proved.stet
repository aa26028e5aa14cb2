// A generic function is only proved for the types that it's called with, so this calls one.

import ./outward { Interval }

pub type Volts = Decimal(3)

pub fn from_volts(x: Volts) -> Interval { Interval.from_decimal(x) }
