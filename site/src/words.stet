// How the page writes dates and times.
import locale
import time

pub fn when(date: time.Date?, starts: time.TimeOfDay) -> Text {
  day = date else return "Starts at {locale.time(starts)}"
  "{locale.date(day, :full)}, from {locale.time(starts)}"
}

// The time of day that's `minute` minutes after the start.
pub fn clock(starts: time.TimeOfDay, minute: Int) -> Text {
  shown = locale.time(starts.plus(1m * minute))
  days_later = (Int(starts.hour) * 60 + starts.minute + minute) / (24 * 60)
  if days_later == 0 { shown } else { "{shown} (day {days_later + 1})" }
}

pub fn length(minutes: Int) -> Text {
  match (minutes / 60, minutes % 60) {
    (0, rest) => "{rest} min"
    (hours, 0) => "{hours} h"
    (hours, rest) => "{hours} h {rest} min"
  }
}

expect [0, 59, 60, 135].map(length) == ["0 min", "59 min", "1 h", "2 h 15 min"]

pub fn unbeatable(minutes: Int) -> Text { "{length(minutes)} can't be beaten. Bravi!" }
