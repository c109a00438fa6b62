// Where the family says what they need.
import editing { Draft }
import router
import ../../share/kinds { Kind }
import ../../src/board { Request }
import ./family_layout { FamilyLayout }
import ./kind_icon { KindIcon }
import ./layout { Field }

// `like` is the number of an earlier request to start from.
view AskScreen(circle_id: Text, like: Int? = none) at "/family/{circle_id}/ask" in FamilyLayout {
  live template = await Server.board.template(circle_id, like)
  var draft = Draft<Request>.blank().preset((edit new) => if @template is some(earlier) {
    new.kind.set(earlier.kind)
    new.title.set(earlier.title)
    new.details.set(earlier.details)
    new.time.set(earlier.time)
  })

  <title>"Ask for help"</title>
  <hgroup>
    <h1>"What would help?"</h1>
    <p>"We'll take it to one friend at a time, and only to those who offered."</p>
  </hgroup>
  <form
    class="roomy"
    edits={edit @draft}
    key={circle_id}
    on.submit={
      _ = await Server.board.post(circle_id, form)
      router.push("/family/{circle_id}")
    }
  >
    <RequestFields request={edit @draft}/>
    <footer>
      <button class="primary large">"Find a friend"</button>
      <button type="button" class="ghost large" on.click={router.push("/family/{circle_id}")}>
        "Not now"
      </button>
    </footer>
  </form>
}

view RequestFields(edit request: Draft<Request>) {
  live example = if @request.kind.value() is some(kind) {
    "For example: {kind.example}"
  } else {
    ""
  }

  <fieldset name="kind">
    <legend>"Kind of help"</legend>
    <div class="choices">
      for kind in Kind.all {
        <label class="choice">
          <KindIcon kind={kind}/>
          {kind.label}
          <input type="radio" value={kind} checked={edit @request.kind}/>
        </label>
      }
    </div>
  </fieldset>
  <Field label="In a few words" placeholder={@example} value={edit @request.title}/>
  <div class="columns">
    <Field label="Day" type="date" value={edit @request.day} required/>
    <Field label="Time, if it matters" type="time" value={edit @request.time}/>
  </div>
  <div>
    <label>
      "Anything a friend should know before saying yes"
      <textarea rows="3" value={edit @request.details}></textarea>
    </label>
  </div>
}
