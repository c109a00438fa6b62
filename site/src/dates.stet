// Dates as they're said in a sentence.
import locale
import time

// As in "March 5", or "January 4, 2028" in another year.
pub fn date_words(day: time.Date, today: time.Date) -> Text {
  if day.year != today.year { return locale.date(day, :long) }
  "{locale.date(day, :month)} {day.day}"
}

// A repeat's cards look alike, so a confirmation names the day, as in "Friday, March 5".
pub fn day_words(day: time.Date, today: time.Date) -> Text {
  "{locale.date(day, :weekday)}, {date_words(day, today)}"
}
