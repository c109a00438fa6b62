// Where the family keeps what a helper needs to know about their home.
import editing { Draft }
import router
import widgets/dialog
import widgets/toasts
import ../../src/circles
import ../../src/homes
import ./family_layout { FamilyLayout }
import ./layout { Field }

view HomeScreen(circle_id: Text) at "/family/{circle_id}/home" in FamilyLayout {
  live home = await Server.homes.ours(circle_id)
  var draft = Draft.of(@home)

  <title>"Your home"</title>
  <hgroup>
    <h1>"Your home"</h1>
    <p>
      "Write it down once. A friend sees it only after saying yes, and only until that day ends."
    </p>
  </hgroup>
  <form
    class="card"
    edits={edit @draft}
    key={circle_id}
    data-never-store=""
    on.submit={
      await Server.homes.change(circle_id, form)
      toasts.show("Saved.", kind: :success)
    }
  >
    <div class="columns">
      <Field label="Address" autocomplete="street-address" value={edit @draft.directions.address}/>
      <Field label="Phone" type="tel" autocomplete="tel" value={edit @draft.directions.phone}/>
    </div>
    <div>
      <label>
        "Good to know"
        <textarea
          rows="4"
          placeholder="Gate access, allergies, the dog's name…"
          value={edit @draft.directions.tips}
        ></textarea>
      </label>
    </div>
    <div>
      <div class="row"><Field label="Homecoming" type="date" value={edit @draft.homecoming}/></div>
      <small class="muted">
        "Optional. It puts a countdown on your board, and friends never see it."
      </small>
    </div>
    <footer><button class="primary">"Save"</button></footer>
  </form>
  <Closing circle_id={circle_id}/>
}

view Closing(circle_id: Text) {
  fn close() {
    detail = "Its requests, offers and notes will be erased for everyone. This can't be undone."
    if await dialog.confirm(
      "Close your circle?",
      detail: detail,
      accept: "Close it",
      is_destructive: true,
    ) {
      await Server.circles.close(circle_id)
      router.push("/circles")
    }
  }

  <section>
    <div class="row">
      <p class="muted">"Everyone home again? Closing your circle erases everything in it."</p>
      <button class="ghost end" on.click={await close()}>"Close our circle"</button>
    </div>
  </section>
}
