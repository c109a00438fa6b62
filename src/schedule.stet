// When things happen, by the clock at the family's home.
import time
import tzdata
import zone { LocalTime, Zone }
import ./rows { Circle, Request }

fn zone_of(circle: Circle) -> Zone {
  tzdata.load(circle.zone) else panic("a circle's zone is checked when it's started")
}

pub fn today(circle: Circle, now: Moment) -> time.Date { zone_of(circle).to_local(now).date }

// A request that has no time is due at the end of its day.
pub fn due_at(circle: Circle, request: Request) -> Moment {
  end_of_day = time.TimeOfDay { hour: 23, minute: 59, second: 59, ms: 0 }
  moment_at(zone_of(circle), request.day, request.time else end_of_day)
}

// When a day of a repeat becomes a request.
pub fn start_time(circle: Circle, day: time.Date) -> Moment {
  week_before = day.plus_days(-7) else panic("a repeat's days are near today")
  moment_at(zone_of(circle), week_before, on_the_hour(morning_hour))
}

// The evening before, unless that has come already.
pub fn reminder_time(circle: Circle, request: Request, now: Moment) -> Moment? {
  evening = moment_at(zone_of(circle), try request.day.plus_days(-1), on_the_hour(18))
  if now < evening { evening } else { none }
}

const shortest_turn = 15m
const longest_turn = 24h
const bedtime_hour = 21
const morning_hour = 9

// A turn takes a quarter of the time that's left, so that there's always some for the next friend.
pub fn turn_end(circle: Circle, now: Moment, due: Moment) -> Moment {
  claim result <= due

  usual_end = now + min(max((due - now) / 4, shortest_turn), longest_turn)
  after_sleep = first_waking_moment(zone_of(circle), usual_end)
  min(if after_sleep + 2h <= due { after_sleep } else { usual_end }, due)
}

fn first_waking_moment(local: Zone, from: Moment) -> Moment {
  LocalTime { date, time: of_day } = local.to_local(from)
  if morning_hour <= of_day.hour < bedtime_hour { return from }
  day = if of_day.hour < morning_hour { date } else { date.plus_days(1) else return from }
  moment_at(local, day, on_the_hour(morning_hour))
}

fn on_the_hour(hour: time.Hour) -> time.TimeOfDay {
  time.TimeOfDay { hour, minute: 0, second: 0, ms: 0 }
}

fn moment_at(local: Zone, date: time.Date, of_day: time.TimeOfDay) -> Moment {
  match local.to_moment(LocalTime { date, time: of_day }) {
    :unique(moment) | :ambiguous(moment, _) | :skipped(_, moment) => moment
  }
}
