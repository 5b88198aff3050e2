// Times of day, as whole minutes since midnight.
import time

pub const last_minute = 23 * 60 + 59

pub type Minute = Int where 0 <= it <= last_minute

pub fn at(hour: time.Hour, minute: time.MinuteOrSecond) -> Minute { hour * 60 + minute }

// As a wall clock shows it, such as "1:05".
pub fn face(minute: Minute) -> Text { "{(minute / 60 + 11) % 12 + 1}:{(minute % 60).zero_pad(2)}" }

pub fn text(minute: Minute) -> Text {
  "{face(minute)} {if minute < at(12, 0) { "am" } else { "pm" }}"
}

// Reads a time as someone in a hurry types it, such as "1028", "10.28", "2:45" or "2:45 pm".
// Without an "am" or a "pm" it's taken to be in the school day, so an hour from 1 to 6 is in the
// afternoon.
pub fn parse(typed: Str) -> Minute? {
  lower = typed.trim().lower_ascii()
  if before_suffix(lower, "a") is some(morning) { return on_dial(try hour_and_minute(morning), 0) }
  if before_suffix(lower, "p") is some(afternoon) {
    return on_dial(try hour_and_minute(afternoon), 12)
  }

  (hour, minute) = try hour_and_minute(lower)
  Minute.of((if 1 <= hour <= 6 { hour + 12 } else { hour }) * 60 + minute)
}

// For the letter "a", this is what comes before "a", "am" or "a.m.".
fn before_suffix(typed: Str, letter: Str) -> Text? {
  for suffix in [letter, "{letter}m", "{letter}.m."] {
    if typed.strip_suffix(suffix) is some(rest) { return rest.trim() }
  }

  none
}

fn on_dial(shown: (Int, Int), first_hour: Int) -> Minute? {
  (hour, minute) = shown
  if not 1 <= hour <= 12 { return none }
  Minute.of((first_hour + hour % 12) * 60 + minute)
}

// The minutes have to have two digits, since "10:5" could be 10:05 or the start of 10:50.
fn hour_and_minute(typed: Str) -> (Int, Int)? {
  with_colon = typed.replace(".", ":").replace(" ", ":")
  (hours, minutes) = with_colon.cut(':')
  if minutes is some(digits) and (digits.size != 2 or hours.is_empty()) { return none }
  digits = "{hours}{minutes else ""}"
  if digits.size > 4 { return none }
  number = try digits.parse_digits(10)
  if digits.size <= 2 { return (number, 0) }
  if number % 100 > 59 { return none }
  (number / 100, number % 100)
}
