// Where the family says what they need.
import editing { Draft }
import router
import ../../share/kinds { Kind }
import ../../share/weekdays { Weekday }
import ../../src/board { Request }
import ../../src/repeats
import ./family_layout { FamilyLayout }
import ./kind_icon { KindIcon }
import ./layout { Field }

// `like` is the number of an earlier request to start from.
view AskScreen(circle_id: Text, like: Int? = none) at "/family/{circle_id}/ask" in FamilyLayout {
  live template = await Server.board.template(circle_id, like)
  var draft = Draft<Request>.blank().preset((edit new) => if @template is some(earlier) {
    new.kind.set(earlier.kind)
    new.title.set(earlier.title)
    new.details.set(earlier.details)
    new.time.set(earlier.time)
  })

  var is_repeating = false

  <title>"Ask for help"</title>
  <hgroup>
    <h1>"What would help?"</h1>
    <p>"We'll take it to one friend at a time, and only to those who offered."</p>
  </hgroup>
  <form
    class="roomy"
    edits={edit @draft}
    key={circle_id}
    on.submit={
      if @is_repeating {
        _ = await Server.repeats.post(circle_id, form)
      } else {
        _ = await Server.board.post(circle_id, form)
      }
      router.push("/family/{circle_id}")
    }
  >
    <RequestFields request={edit @draft} is_repeating={edit @is_repeating}/>
    <footer>
      <button class="primary large">"Find a friend"</button>
      <button type="button" class="ghost large" on.click={router.push("/family/{circle_id}")}>
        "Not now"
      </button>
    </footer>
  </form>
}

view RequestFields(edit request: Draft<Request>, edit is_repeating: Bool) {
  live example = if @request.kind.value() is some(kind) {
    "For example: {kind.example}"
  } else {
    ""
  }

  <fieldset name="kind">
    <legend>"Kind of help"</legend>
    <div class="choices">
      for kind in Kind.all {
        <label class="choice">
          <KindIcon kind={kind}/>
          {kind.label}
          <input type="radio" value={kind} checked={edit @request.kind}/>
        </label>
      }
    </div>
  </fieldset>
  <Field label="In a few words" placeholder={@example} value={edit @request.title}/>
  <label><input type="checkbox" role="switch" checked={edit @is_repeating}/>"This repeats"</label>
  <div class="columns">
    <Field
      label={if @is_repeating { "First day" } else { "Day" }}
      type="date"
      value={edit @request.day}
      required
    />
    <Field label="Time, if it matters" type="time" value={edit @request.time}/>
  </div>
  if @is_repeating { <RepeatFields/> }
  <div>
    <label>
      "Anything a friend should know before saying yes"
      <textarea rows="3" value={edit @request.details}></textarea>
    </label>
  </div>
}

view RepeatFields() {
  <fieldset name="weekdays">
    <legend>"On these days"</legend>
    <div class="row">
      for weekday in Weekday.all {
        <label class="choice">
          {weekday.short_name}
          <input type="checkbox" name="weekdays" value={weekday.name}/>
        </label>
      }
    </div>
  </fieldset>
  <div class="columns">
    <div>
      <label>
        "How often"
        <select name="pace" value="every_week">
          <option value="every_week">"Every week"</option>
          <option value="every_other_week">"Every other week"</option>
        </select>
      </label>
      <small class="muted">"We'll look for a friend for each day, a week ahead."</small>
    </div>
    <div>
      <Field label="Last day" type="date" name="last_day" required/>
      <small class="muted">"You can move it later on. Friends never see it."</small>
    </div>
  </div>
}
