// One repeat: its remaining days, and what the family can change.
import locale
import time
import ../../src/repeats { ListedDay, Stage }
import ./family_layout { FamilyLayout }
import ./repeat_words

view RepeatScreen(circle_id: Text, number: Int) at "/family/{circle_id}/repeats/{number}" in FamilyLayout {
  live calendar = await Server.repeats.calendar(circle_id, number)
  live request = @calendar.repeat.request

  <title>{@request.title}</title>
  <hgroup>
    <h1>{@request.title}</h1>
    <p class="pattern">{repeat_words.describe(@calendar.repeat, @calendar.today)}</p>
  </hgroup>
  if not @request.details.is_blank() { <p class="written">{@request.details}</p> }
  <section>
    <hgroup>
      <h2>"{@calendar.days.size.with_noun("day", "days")} left"</h2>
      <p>"Each goes on the board a week ahead. Until then you can skip it."</p>
    </hgroup>
    <div>
      for month in by_month(@calendar.days) {
        <MonthOfDays circle_id={circle_id} number={number} month={month} starts_open={month.days.has(@calendar.days[0])}/>
      }
    </div>
  </section>
}

data Month { key first: time.Date, days: List<ListedDay> }

fn by_month(days: [ListedDay]) -> List<Month> {
  var months = Map<time.Date, List<ListedDay>>()
  for day in days { months.get_or_insert(day.date.with_day(1), []).push(day) }
  months.map((first, its_days) => Month { first, days: its_days })
}

// The months fold, so that a year of weekdays takes about two screens of a phone.
view MonthOfDays(circle_id: Text, number: Int, month: Month, starts_open: Bool) {
  live skipped = month.days.count(it => it.stage is :skipped(_))

  <details class="month" open={starts_open}>
    <summary>
      <strong>{locale.date(month.first, :month_and_year)}</strong>
      <small class="muted">
        {month.days.size.with_noun("day", "days")}
        if @skipped > 0 { ", {@skipped} skipped" }
      </small>
    </summary>
    <ul class="list">
      for day in month.days {
        <DayRow circle_id={circle_id} number={number} day={day}/>
      }
    </ul>
  </details>
}

view DayRow(circle_id: Text, number: Int, day: ListedDay) {
  live name = "{locale.date(day.date, :short_weekday)}, {locale.date(day.date, :month_and_day)}"

  <li class="day" class.is-off={day.stage is :skipped(_) | :started(:canceled)}>
    <strong>{@name}</strong>
    <StageWords stage={day.stage}/>
    if day.stage is :planned {
      <button aria-label="Skip {@name}" on.click={await Server.repeats.skip(circle_id, number, day.date)}>"Skip"</button>
    } else if day.stage is :skipped(true) {
      <button aria-label="Put back {@name}" on.click={await Server.repeats.put_back(circle_id, number, day.date)}>"Put back"</button>
    }
  </li>
}

view StageWords(stage: Stage) {
  <span class="stage">
    match stage {
      :planned => <span class="muted">"Not started"</span>
      :skipped(_) => <span class="muted">"Skipped"</span>
      :started(:searching) => "Looking for a friend"
      :started(:covered(helper)) => <span class="success">"{helper.name} said yes"</span>
      :started(:nobody_left) => <span class="warning">"Nobody is left to ask"</span>
      :started(:canceled) => <span class="muted">"Canceled"</span>
    }
  </span>
}
