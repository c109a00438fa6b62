// A request that this friend has said yes to.
import time
import widgets/dialog
import ../../src/helping { OwnPromise }
import ../../src/homes { Directions }
import ./dates { day_words }
import ./request_card { RequestCard }

pub view PromiseCard(circle_id: Text, promise: OwnPromise, today: time.Date) {
  live title = promise.request.title

  fn back_out() {
    detail = "The family is counting on you, so we'll tell them, and ask the next friend."
    if await dialog.confirm(
      "Back out of “{@title}” for {day_words(promise.request.day, today)}?",
      detail: detail,
      accept: "Back out",
      decline: "Keep it",
    ) {
      await Server.helping.back_out(circle_id, promise.number)
    }
  }

  <RequestCard
    class.canceled={promise.is_canceled}
    request={promise.request}
    repeats={promise.repeats}
    today={today}
  >
    if promise.repeats and not promise.is_canceled {
      <p class="muted">"Your yes is for this day alone."</p>
    }
    if promise.directions is some(directions) { <DirectionsPanel directions={directions}/> }
    <footer class="row">
      if promise.is_canceled {
        <p class="status warning">"No longer needed"</p>
      } else {
        <p class="status success">"They know it's you"</p>
      }
      if promise.may_back_out {
        <button
          class="ghost small end"
          aria-label="I can't make it: {@title}"
          on.click={await back_out()}
        >
          "I can't make it"
        </button>
      }
    </footer>
  </RequestCard>
}

view DirectionsPanel(directions: Directions) {
  <details>
    <summary>"Address and what to know"</summary>
    <dl class="directions">
      <Detail label="Address" text={directions.address}/>
      <Detail label="Phone" text={directions.phone}/>
      <Detail label="Good to know" text={directions.tips}/>
    </dl>
  </details>
}

view Detail(label: Str, text: Str) {
  if not text.is_blank() {
    <dt class="muted">{label}</dt><dd class="written">{text}</dd>
  }
}
