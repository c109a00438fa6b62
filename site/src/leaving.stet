// The way out of a circle, for a friend or for someone in the family.
import router
import widgets/dialog
import ../../src/roster

// `hint` goes beside the button, and `effect` in its confirmation.
pub view Leaving(circle_id: Text, hint: Str, effect: Str) {
  fn leave() {
    if await dialog.confirm(
      "Leave this circle?",
      detail: effect,
      accept: "Leave",
      is_destructive: true,
    ) {
      await Server.roster.leave(circle_id)
      router.push("/circles")
    }
  }

  <section>
    <div class="row">
      <p class="muted">{hint}</p>
      <button class="ghost end" on.click={await leave()}>"Leave this circle"</button>
    </div>
  </section>
}
