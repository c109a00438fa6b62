import time

pub table Weekday | short_name: Str {
  monday          | "Mon"
  tuesday         | "Tue"
  wednesday       | "Wed"
  thursday        | "Thu"
  friday          | "Fri"
  saturday        | "Sat"
  sunday          | "Sun"
}

pub fn weekday_of(day: time.Date) -> Weekday { Weekday.all[day.weekday() - 1] }
