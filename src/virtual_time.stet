// Simulated time, which is counted in whole microseconds from the start of a run.

// About 31,700 years. It's small enough that a few times can be added without overflow.
pub const max_time = 1_000_000_000_000_000_000

// A moment of the run, or a delay.
pub type Time = Int where 0 <= it <= max_time

// Reads a time as controllers write it: in microseconds, with nothing but digits.
pub fn parse(text: Str) -> Time? { Time.of(try text.parse_digits(10)) }

// Writes a time as people read it: in seconds, with six decimals.
pub fn in_seconds(time: Time) -> Text { "{time / 1_000_000}.{(time % 1_000_000).zero_pad(6)}" }

expect parse("1500") == 1500
expect parse("1000000000000000000") == max_time
expect parse(each("", "-1", "+1", "1.5", " 1", "1000000000000000001", "9".repeat(30))) is none
expect in_seconds(0) == "0.000000"
expect in_seconds(61_020_000) == "61.020000"
