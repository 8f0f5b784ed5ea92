// The time, and the weather that comes with it. A time is a count of ticks since midnight on the
// first Monday.
import random
import ./drift { Breeze }

pub const hour = 6
pub const day = 24 * hour

const weekdays: [Str; 7] = [
  "Monday", "Tuesday", "Wednesday", "Thursday", "Friday", "Saturday", "Sunday",
]

pub fn date_of(time: Size) -> Size { time / day }
pub fn time_of_day(time: Size) -> Size { time % day }
pub fn weekday(date: Size) -> Str { weekdays[date % 7] }

// Saturday brings the largest crowd.
pub fn is_feast(date: Size) -> Bool {
  claim result == (weekday(date) == "Saturday")

  date % 7 == 5
}

pub fn clock_face(time: Size) -> Text {
  "{(time_of_day(time) / hour).zero_pad(2)}:{(time % hour * (60 / hour)).zero_pad(2)}"
}

pub fn day_and_time(time: Size) -> Text { "{weekday(date_of(time))} {clock_face(time)}" }

// The date alone settles the breeze, so it can be forecast.
pub fn breeze_on(date: Size) -> Breeze {
  var dice = random.stream(11, date)
  dice.below(4) - dice.below(4)
}

expect weekday(date_of(8 * day + 5)) == "Tuesday"
expect weekday(12) == "Saturday" and is_feast(12)
expect clock_face(day + 7 * hour + 2) == "07:20"
