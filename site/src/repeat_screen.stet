// One repeat: its remaining days, and what the family can change.
import calls
import locale
import router
import time
import widgets/dialog
import widgets/toasts
import ../../src/repeats { Calendar, ListedDay, PromisedDay, Stage, Stakes }
import ./dates { date_words }
import ./family_layout { FamilyLayout }
import ./layout { Field }
import ./repeat_words

view RepeatScreen(
  circle_id: Text,
  number: Int,
) at "/family/{circle_id}/repeats/{number}" in FamilyLayout {
  live calendar = await Server.repeats.calendar(circle_id, number)
  live request = @calendar.repeat.request

  <title>{@request.title}</title>
  <hgroup>
    <h1>{@request.title}</h1>
    <p class="pattern">{repeat_words.describe(@calendar.repeat, @calendar.today)}</p>
  </hgroup>
  if not @request.details.is_blank() { <p class="written">{@request.details}</p> }
  <Ending circle_id={circle_id} calendar={@calendar}/>
  <section>
    <hgroup>
      <h2>"Remaining days"</h2>
      <p>"Each goes on the board a week ahead. Until then you can skip it."</p>
    </hgroup>
    if @calendar.days.is_empty() { <p class="empty">"There are none before the last day."</p> }
    <div>
      for month in by_month(@calendar.days) {
        <MonthOfDays
          circle_id={circle_id}
          number={number}
          month={month}
          starts_open={
            month.days.has(@calendar.days[0]) or month.days.any(it => it.stage is :started(_))
          }
        />
      }
    </div>
  </section>
}

// Moving the last day and stopping share a form, and are both decided on the same stakes.
view Ending(circle_id: Text, calendar: Calendar) {
  live decision = calls.deciding_on(calendar.stakes)
  live today = calendar.today

  fn move_to(last_day: time.Date) {
    lost = calendar.days.filter(it => last_day < it.date and is_on_board(it)).map(it => it.date)
    promises = calendar.stakes.after_today.filter(it => last_day < it.date)
    is_refused_anyway = last_day < @today or last_day < calendar.repeat.request.day
    if lost.is_empty()
        or is_refused_anyway
        or await confirm_move(last_day, lost, promises, @today) {
      await Server.repeats.move_last_day(circle_id, @decision.seen, last_day, lost)
      toasts.show("The last day is now {date_words(last_day, @today)}.", kind: :success)
    }
  }

  fn stop() {
    if await confirm_stop(calendar.stakes.after_today, @today) {
      await Server.repeats.stop(circle_id, @decision.seen)
      router.push("/family/{circle_id}")
    }
  }

  // allow(unchecked-edit): the call takes a Seen that has the last day, so it can't undo a change.
  <form class="card" on.submit={await move_to(form)}>
    <Field label="Last day" type="date" name="last_day" value={calendar.stakes.last_day} required/>
    <footer>
      <button>"Move the last day"</button>
      <button type="button" class="ghost" on.click={await stop()}>"Stop repeating"</button>
    </footer>
  </form>
}

fn is_on_board(day: ListedDay) -> Bool {
  day.stage is :started(progress) and progress is not :canceled
}

fn confirm_move(
  last_day: time.Date,
  lost: [time.Date],
  promises: [PromisedDay],
  today: time.Date,
) -> Bool {
  days = locale.list(lost.map(day => date_words(day, today)))
  var effect: Text = "That cancels {days}, and there's no Undo."
  if not promises.is_empty() {
    effect += " It ends {whose_promises(promises, today)}. We'll tell them."
  }

  await dialog.confirm(
    "End on {date_words(last_day, today)}?",
    detail: effect,
    accept: "Move it",
    decline: "Go back",
    is_destructive: true,
  )
}

fn confirm_stop(promises: [PromisedDay], today: time.Date) -> Bool {
  var effect: Text = "Its days after today will be canceled, and it can't be started again."
  if not promises.is_empty() {
    effect += " That cancels {whose_promises(promises, today)}. We'll tell them."
  }

  await dialog.confirm(
    "Stop this repeat for good?",
    detail: effect,
    accept: "Stop it",
    decline: "Keep it",
    is_destructive: true,
  )
}

// As in "Al's promise for March 2 and Bo's promise for March 9".
fn whose_promises(promises: [PromisedDay], today: time.Date) -> Text {
  locale.list(promises.map(it => "{it.helper}'s promise for {date_words(it.date, today)}"))
}

data Month { key first: time.Date, days: List<ListedDay> }

fn by_month(days: [ListedDay]) -> List<Month> {
  var months = Map<time.Date, List<ListedDay>>()
  for day in days { months.get_or_insert(day.date.with_day(1), []).push(day) }
  months.map((first, its_days) => Month { first, days: its_days })
}

// The months fold, so that a year of weekdays takes about three screens of a phone.
view MonthOfDays(circle_id: Text, number: Int, month: Month, starts_open: Bool) {
  live skipped = month.days.count(it => it.stage is :skipped(_))

  <details class="month" open={starts_open}>
    <summary>
      <strong>{locale.date(month.first, :month_and_year)}</strong>
      <small class="muted">
        {month.days.size.with_noun("day", "days")}
        if @skipped > 0 { ", {@skipped} skipped" }
      </small>
    </summary>
    <ul class="list">
      for day in month.days {
        <DayRow circle_id={circle_id} number={number} day={day}/>
      }
    </ul>
  </details>
}

view DayRow(circle_id: Text, number: Int, day: ListedDay) {
  live name = "{locale.date(day.date, :short_weekday)}, {locale.date(day.date, :month_and_day)}"

  <li class="day" class.is-off={day.stage is :skipped(_) | :started(:canceled)}>
    <strong>{@name}</strong>
    <StageWords stage={day.stage}/>
    if day.stage is :planned {
      <button
        aria-label="Skip {@name}"
        on.click={await Server.repeats.skip(circle_id, number, day.date)}
      >
        "Skip"
      </button>
    } else if day.stage is :skipped(true) {
      <button
        aria-label="Put back {@name}"
        on.click={await Server.repeats.put_back(circle_id, number, day.date)}
      >
        "Put back"
      </button>
    }
  </li>
}

view StageWords(stage: Stage) {
  <span class="stage">
    match stage {
      :planned => <span class="muted">"Not started"</span>
      :skipped(_) => <span class="muted">"Skipped"</span>
      :started(:searching) => "Looking for a friend"
      :started(:covered(helper)) => <span class="success">"{helper.name} said yes"</span>
      :started(:nobody_left) => <span class="warning">"Nobody is left to ask"</span>
      :started(:canceled) => <span class="muted">"Canceled"</span>
    }
  </span>
}
