// A request that's waiting on this friend's answer.
import icons { Icon }
import locale
import time
import widgets/dialog
import widgets/toasts
import ../../src/helping { Ask }
import ./dates { day_words }
import ./request_card { RequestCard }

pub view AskCard(circle_id: Text, ask: Ask, today: time.Date) {
  live title = ask.request.title
  var is_accepting = false

  fn pass() {
    detail = "The family won't be told, and you won't be asked this one again."
    if await dialog.confirm(
      "Pass on “{@title}” for {day_words(ask.request.day, today)}?",
      detail: detail,
      accept: "Pass",
      decline: "Go back",
    ) {
      await Server.helping.pass(circle_id, ask.number)
      toasts.show("You've passed. That stays private.")
    }
  }

  fn pass_on_all() {
    detail = "The family won't be told, and you won't be asked for any of its days again. Days that you've said yes to still stand."
    if await dialog.confirm(
      "Pass on every day of “{@title}”?",
      detail: detail,
      accept: "Pass on all",
      decline: "Go back",
    ) {
      await Server.helping.pass_on_all(circle_id, ask.number)
      toasts.show("You've passed on all of these. That stays private.")
    }
  }

  <RequestCard class="your-turn" request={ask.request} repeats={ask.repeats} today={today}>
    if ask.repeats {
      <p class="muted">"This request repeats. A yes is for this day alone, and so is Pass."</p>
    }
    <footer class="row">
      <button
        class="primary large"
        aria-label="Yes, I can: {@title}"
        on.click={@is_accepting = true}
      >
        <Icon name={icons.check}/>"Yes, I can"
      </button>
      <button class="large" aria-label="Pass on {@title}" on.click={await pass()}>"Pass"</button>
      if ask.repeats {
        <button
          class="large"
          aria-label="Pass on all of these: {@title}"
          on.click={await pass_on_all()}
        >
          "Pass on all of these"
        </button>
      }
      <small class="muted end">
        "Moves on {locale.moment_date(ask.answer_by, :weekday)} at {locale.moment_time(ask.answer_by)} if you don't answer"
      </small>
    </footer>
  </RequestCard>
  if @is_accepting {
    <AcceptDialog circle_id={circle_id} ask={ask} today={today} on.close={@is_accepting = false}/>
  }
}

view AcceptDialog(circle_id: Text, ask: Ask, today: time.Date, on.close) {
  <dialog.Dialog aria-label="Say yes" on.close={on.close()}>
    <form
      on.submit={
        await Server.helping.accept(circle_id, ask.number, form)
        toasts.show("Thank you. We'll tell the family.", kind: :success)
      }
    >
      <h2>"Say yes to “{ask.request.title}” for {day_words(ask.request.day, today)}?"</h2>
      <div>
        <label>
          "A note for the family, if you like" <textarea name="note" rows="2"></textarea>
        </label>
      </div>
      <footer>
        <button class="primary">"Count me in"</button>
        <button type="button" class="ghost" on.click={on.close()}>"Go back"</button>
      </footer>
    </form>
  </dialog.Dialog>
}
