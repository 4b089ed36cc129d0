// How the console words its times and figures.

const minutes_a_day = 24 * 60

// `starts_at` is the shift's start, in minutes after midnight.
pub fn time_of_day(starts_at: Int, minute: Int) -> Text {
  since_midnight = (starts_at + minute) % minutes_a_day
  "{(since_midnight / 60).zero_pad(2)}:{(since_midnight % 60).zero_pad(2)}"
}

expect time_of_day(6 * 60, 65) == "07:05"
expect time_of_day(23 * 60 + 30, 31) == "00:01"
