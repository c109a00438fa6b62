// The family's board: what they've asked for, and how each request stands.
import avatar { Avatar }
import calls
import icons { Icon }
import time
import widgets/dialog
import widgets/toasts
import ../../src/board { Board, Posting, Progress }
import ../../src/homes
import ../../src/repeats { PostedRepeat }
import ../../src/roster { Member }
import ./dates { date_words, day_words }
import ./family_layout { FamilyLayout }
import ./kind_icon { KindIcon }
import ./repeat_words
import ./request_card { RequestCard }

view BoardScreen(circle_id: Text) at "/family/{circle_id}" in FamilyLayout {
  live upcoming = await Server.board.upcoming(circle_id)
  live everyone = await Server.roster.list(circle_id)
  live home = await Server.homes.ours(circle_id)

  <title>{@upcoming.family_name}</title>
  <header>
    <hgroup>
      <h1>{@upcoming.family_name}</h1>
      <p class="row">
        <span>{summary(@upcoming)}</span>
        if not @upcoming.repeats.is_empty() {
          <a href="#repeats">{@upcoming.repeats.size.with_noun("repeat", "repeats")}</a>
        }
        if @home.homecoming is some(day) {
          <Countdown days_left={time.days_between(@upcoming.today, day)}/>
        }
      </p>
    </hgroup>
    <a class="button primary large" href="/family/{circle_id}/ask">
      <Icon name={icons.plus}/>"Ask for help"
    </a>
  </header>
  <CircleNews circle_id={circle_id} everyone={@everyone}/>
  if @upcoming.postings.is_empty() and @upcoming.repeats.is_empty() {
    <p class="empty">
      "Big or small, just say what would help. You won't have to choose whom to ask."
    </p>
  }
  <div id="upcoming" class="stack">
    for posting in @upcoming.postings {
      <PostingCard circle_id={circle_id} posting={posting} today={@upcoming.today}/>
    }
  </div>
  if not @upcoming.repeats.is_empty() {
    <section id="repeats">
      <h2>"Repeating"</h2>
      for repeat in @upcoming.repeats {
        <RepeatCard circle_id={circle_id} repeat={repeat} today={@upcoming.today}/>
      }
    </section>
  }
}

fn summary(board: Board) -> Text {
  postings = board.postings.filter(it => it.progress is not :canceled)
  if postings.is_empty() and not board.repeats.is_empty() { return "Nothing is needed this week." }
  if board.postings.is_empty() { return "Nothing is on the board." }
  if postings.is_empty() { return "Nothing is needed right now." }
  covered = postings.count(it => it.progress is :covered(_))
  "{covered} of {postings.size.with_noun("request", "requests")} covered"
}

view Countdown(days_left: Int) {
  // A homecoming often slips, so a day that has gone by isn't mentioned.
  if days_left >= 0 {
    <span class="badge countdown">
      <Icon name={icons.ribbon}/>
      if days_left == 0 {
        "Homecoming is today"
      } else {
        "{days_left.with_noun("day", "days")} to homecoming"
      }
    </span>
  }
}

view CircleNews(circle_id: Text, everyone: [Member]) {
  live waiting = everyone.count(it => it.standing == :waiting)

  if @waiting > 0 {
    <div class="card row highlight">
      <Icon name={icons.user_plus}/>
      <p>"{@waiting.with_noun("person is", "people are")} asking to join."</p>
      <a class="end" href="/family/{circle_id}/people">"See who"</a>
    </div>
  } else if not everyone.any(it => it.standing == :friend) {
    <div class="card row highlight">
      <Icon name={icons.user_plus}/>
      <p>"There's nobody to ask yet."</p>
      <a class="end" href="/family/{circle_id}/people">"Invite your friends"</a>
    </div>
  }
}

view RepeatCard(circle_id: Text, repeat: PostedRepeat, today: time.Date) {
  <a class="card summary repeat" href="/family/{circle_id}/repeats/{repeat.number}">
    <KindIcon kind={repeat.request.kind}/>
    <div>
      <h3>{repeat.request.title}</h3>
      <p class="muted pattern">{repeat_words.describe(repeat, today)}</p>
      if today < repeat.request.day {
        <small class="muted">"From {date_words(repeat.request.day, today)}"</small>
      }
    </div>
    <Icon name={icons.chevron_right}/>
  </a>
}

view PostingCard(circle_id: Text, posting: Posting, today: time.Date) {
  live decision = calls.deciding_on(posting)
  live title = posting.request.title

  fn cancel() {
    if await dialog.confirm(
      "Cancel “{@title}” for {day_words(posting.request.day, today)}?",
      detail: effect_of_canceling(posting),
      accept: "Cancel request",
      decline: "Keep it",
      is_destructive: true,
    ) {
      await Server.board.cancel(circle_id, @decision.seen)
    }
  }

  fn look_again() {
    progress = await Server.board.look_again(circle_id, posting.number)
    if progress is :nobody_left { toasts.show("There's still nobody new to ask.") }
  }

  <RequestCard
    class.canceled={posting.progress is :canceled}
    request={posting.request}
    repeats={posting.repeats}
    today={today}
  >
    if posting.has_lost_yes {
      <p class="warning lost-yes" role="status">"The earlier yes no longer stands."</p>
    }
    <footer class="row">
      <ProgressLine progress={posting.progress}/>
      <div class="row end">
        if posting.progress is :nobody_left {
          <a
            class="button small"
            aria-label="Try another day: {@title}"
            href="/family/{circle_id}/ask?like={posting.number}"
          >
            "Try another day"
          </a>
          if posting.is_ahead {
            <button class="small" aria-label="Look again: {@title}" on.click={await look_again()}>
              "Look again"
            </button>
          }
        }
        if posting.progress is :canceled {
          <button
            class="small"
            aria-label="Undo: {@title}"
            on.click={await Server.board.undo_cancel(circle_id, posting.number)}
          >
            "Undo"
          </button>
        } else if posting.is_ahead or posting.progress is not :covered(_) {
          <button class="ghost small" aria-label="Cancel {@title}" on.click={await cancel()}>
            "Cancel"
          </button>
        }
      </div>
    </footer>
  </RequestCard>
}

fn effect_of_canceling(posting: Posting) -> Text {
  :covered(helper) = posting.progress else return "Nobody else will be asked."
  telling = "We'll tell {helper.name} that it's no longer needed."
  if not posting.would_count_if_canceled { return telling }
  "{telling} Since it's for today, it will still count as one of the times they've helped this month. If the help is finished, there's no need to cancel it."
}

view ProgressLine(progress: Progress) {
  <div class="summary outcome">
    match progress {
      :searching => {
        <span class="mark searching"><Icon name={icons.search}/></span>
        <div>
          <strong>"Looking for a friend"</strong>
          <p class="muted">"We'll email you when there's news."</p>
        </div>
      }
      :covered(helper) => {
        <Avatar name={helper.name}/>
        <div>
          <strong class="success">"{helper.name} said yes"</strong>
          if not helper.note.is_blank() { <p class="written">"“{helper.note}”"</p> }
        </div>
      }
      :nobody_left => {
        <span class="mark"><Icon name={icons.calendar_x}/></span>
        <div>
          <strong class="warning">"Nobody is left to ask"</strong>
          <p class="muted">"Another day might suit someone."</p>
        </div>
      }
      :canceled => {
        <span class="mark"><Icon name={icons.x}/></span>
        <div>
          <strong>"Canceled"</strong>
          <p class="muted">"You can undo this for up to an hour."</p>
        </div>
      }
    }
  </div>
}
