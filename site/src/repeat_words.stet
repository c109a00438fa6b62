// A repeat in words, such as "Every Tuesday at 3:05 pm, through March 30".
import locale
import time
import ../../share/weekdays { Weekday }
import ../../src/repeats { PostedRepeat }
import ./dates { date_words }

pub fn describe(repeat: PostedRepeat, today: time.Date) -> Text {
  at = repeat.request.time.map(given => " at {locale.time(given).lower_ascii()}")
  pace = match repeat.pace {
    :every_week => "Every"
    :every_other_week => "Every other"
  }

  "{pace} {days_of(repeat)}{at else ""}, through {date_words(repeat.last_day, today)}"
}

fn days_of(repeat: PostedRepeat) -> Text {
  chosen = Weekday.all.filter(it => repeat.weekdays.has(it))
  if repeat.pace is :every_week and chosen == Weekday.all { return "day" }
  if repeat.pace is :every_week and chosen == Weekday.all[..5] { return "weekday" }
  locale.list(chosen.map(it => locale.weekday_name(Int(it) + 1)))
}
