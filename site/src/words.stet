// How the page writes dates and times.
import locale
import time

pub fn when(date: time.Date?, starts: time.TimeOfDay) -> Text {
  day = date else return "Starts at {locale.time(starts)}"
  "{locale.date(day, :full)}, from {locale.time(starts)}"
}

pub fn length(minutes: Int) -> Text {
  match (minutes / 60, minutes % 60) {
    (0, rest) => "{rest} min"
    (hours, 0) => "{hours} h"
    (hours, rest) => "{hours} h {rest} min"
  }
}

expect [0, 59, 60, 135].map(length) == ["0 min", "59 min", "1 h", "2 h 15 min"]
