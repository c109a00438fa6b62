// When things happen, by the clock at the family's home.
import time
import tzdata
import zone { LocalTime, Zone }
import ./rows { Circle, Request }

fn zone_of(circle: Circle) -> Zone {
  tzdata.load(circle.zone) else panic("a circle's zone is checked when it's started")
}

pub fn today(circle: Circle, now: Moment) -> time.Date { zone_of(circle).to_local(now).date }

// A request that has no time is due at the end of its day.
pub fn due_at(circle: Circle, request: Request) -> Moment {
  end_of_day = time.TimeOfDay { hour: 23, minute: 59, second: 59, ms: 0 }
  moment_at(zone_of(circle), request.day, request.time else end_of_day)
}

fn moment_at(local: Zone, date: time.Date, of_day: time.TimeOfDay) -> Moment {
  match local.to_moment(LocalTime { date, time: of_day }) {
    :unique(moment) | :ambiguous(moment, _) | :skipped(_, moment) => moment
  }
}
