// How the page writes dates and times.
import locale
import time

pub fn when(date: time.Date?, starts: time.TimeOfDay) -> Text {
  day = date else return "Starts at {locale.time(starts)}"
  "{locale.date(day, :full)}, from {locale.time(starts)}"
}
