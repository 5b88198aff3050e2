// Times of day, as whole minutes since midnight.
import time

pub const last_minute = 23 * 60 + 59

pub type Minute = Int where 0 <= it <= last_minute

pub fn at(hour: time.Hour, minute: time.MinuteOrSecond) -> Minute { hour * 60 + minute }

pub fn from_time(of_day: time.TimeOfDay) -> Minute { at(of_day.hour, of_day.minute) }

pub fn to_time(minute: Minute) -> time.TimeOfDay {
  time.TimeOfDay { hour: minute / 60, minute: minute % 60, second: 0, ms: 0 }
}

// As a wall clock shows it, such as "1:05".
pub fn face(minute: Minute) -> Text { "{(minute / 60 + 11) % 12 + 1}:{(minute % 60).zero_pad(2)}" }

pub fn text(minute: Minute) -> Text {
  "{face(minute)} {if minute < at(12, 0) { "am" } else { "pm" }}"
}

expect text(at(0, 5)) == "12:05 am"
expect text(at(11, 59)) == "11:59 am"
expect text(at(12, 0)) == "12:00 pm"
expect text(at(13, 7)) == "1:07 pm"

test "a minute comes back from a time field unchanged" (minute: Minute) {
  expect from_time(to_time(minute)) == minute
}
