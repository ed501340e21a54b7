// Tests give their times as minutes since the start of 1970.

pub fn minute(n: Int) -> Moment { Moment.epoch() + n * 1m }
