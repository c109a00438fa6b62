// A friend's first screen: what's waiting on them, and what they've said yes to.
import icons { Icon }
import locale
import time
import widgets/toasts
import ../../src/helping { Allowance, OwnPromise }
import ./ask_card { AskCard }
import ./friend_layout { FriendLayout }
import ./kind_icon { KindIcon }
import ./promise_card { PromiseCard }

view HelpingScreen(circle_id: Text) at "/helping/{circle_id}" in FriendLayout {
  live overview = await Server.helping.overview(circle_id)
  live today = @overview.today
  live coming_up = @overview.promises.filter(it => it.request.day >= @today)
  live done = @overview.promises.filter(it => it.request.day < @today and not it.is_canceled)
  live unanswered = if @overview.asks.is_empty() { "" } else { "({@overview.asks.size}) " }

  <title>"{@unanswered}Helping {@overview.family_name}"</title>
  <header>
    <h1>"Helping {@overview.family_name}"</h1>
    if @overview.allowance is some(allowance) { <MonthMeter allowance={allowance} today={@today}/> }
  </header>
  if @overview.is_resting { <RestCard circle_id={circle_id}/> }
  if @overview.allowance is none {
    <div class="card stack highlight">
      <h2>"What can you offer?"</h2>
      <p>"You won't be asked for anything until you say what suits you, and how often."</p>
      <div class="row">
        <a class="button primary large" href="/helping/{circle_id}/offer">"Make my offer"</a>
      </div>
    </div>
  } else if not @overview.asks.is_empty() {
    <div id="asks" class="stack">
      <h2>"Your turn"</h2>
      for ask in @overview.asks {
        <AskCard circle_id={circle_id} ask={ask} today={@today}/>
      }
    </div>
  } else if not @overview.is_resting {
    <div class="empty">
      <Icon name={icons.sun}/>
      <p>"Nothing is waiting on you. We'll email you when it's your turn."</p>
    </div>
  }
  if not @coming_up.is_empty() {
    <section id="promises">
      <h2>"You said yes"</h2>
      for promise in @coming_up {
        <PromiseCard circle_id={circle_id} promise={promise} today={@today}/>
      }
    </section>
  }
  if not @done.is_empty() { <HelpGiven done={@done}/> }
}

view RestCard(circle_id: Text) {
  fn resume() {
    await Server.helping.resume(circle_id)
    toasts.show("Welcome back. We'll email you when it's your turn.", kind: :success)
  }

  <div class="card stack highlight">
    <h2>"We've stopped asking you for now"</h2>
    <p>
      "A few requests went by without an answer, and that's fine. The family hasn't been told. Your offer, and anything that you've said yes to, still stand."
    </p>
    <div class="row">
      <button class="primary large" on.click={await resume()}>"Start asking me again"</button>
    </div>
  </div>
}

view HelpGiven(done: [OwnPromise]) {
  <section id="done">
    <h2>"You've helped with"</h2>
    <ul class="list">
      for promise in done.reversed() {
        <li>
          <KindIcon kind={promise.request.kind}/>
          <div>
            <strong>{promise.request.title}</strong>
            <small>{locale.date(promise.request.day, :long)}</small>
            if promise.thanks is some(thanks) { <p class="written thanks">"“{thanks}”"</p> }
          </div>
        </li>
      }
    </ul>
  </section>
}

view MonthMeter(allowance: Allowance, today: time.Date) {
  live label = "{allowance.used} of your {allowance.limit} for {locale.date(today, :month)} used"

  <div class="month-meter">
    <small class="muted">{@label}</small>
    <progress aria-label="Your month" value={allowance.used} max={allowance.limit}></progress>
  </div>
}
