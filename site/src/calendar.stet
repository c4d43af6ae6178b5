// The days from Halloween, which is day 0, to the end of November.

pub const last_day = 30

pub type Day = Int where 0 <= it <= last_day
