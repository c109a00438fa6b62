// Where a friend says what they can do, how often and when.
import editing { Draft }
import router
import widgets/toasts
import ../../share/kinds { Kind }
import ../../share/weekdays { Weekday }
import ../../src/offers { Offer }
import ./friend_layout { FriendLayout }
import ./kind_icon { KindIcon }
import ./layout { Field }
import ./leaving { Leaving }

view OfferScreen(circle_id: Text) at "/helping/{circle_id}/offer" in FriendLayout {
  live offer = await Server.offers.mine(circle_id)
  var draft = Draft.of(@offer)

  <title>"Your offer"</title>
  <hgroup>
    <h1>"What can you offer?"</h1>
    <p>"Only you can see this. You'll never be asked for anything outside it."</p>
    <p>"A family with very few friends may be able to guess who was asked."</p>
    <p>
      "If a family undoes a cancel after you've filled your month, they may guess that it's full."
    </p>
  </hgroup>
  <form
    class="roomy"
    edits={edit @draft}
    key={circle_id}
    on.submit={
      await Server.offers.change(circle_id, form)
      toasts.show("Your offer is saved. Thank you.", kind: :success)
      router.push("/helping/{circle_id}")
    }
  >
    <fieldset>
      <legend>"I'm glad to help with"</legend>
      <div class="choices">
        for kind in Kind.all {
          <label class="choice">
            <KindIcon kind={kind}/>
            {kind.label}
            <input type="checkbox" value={kind} checked={edit @draft.kinds}/>
          </label>
        }
      </div>
    </fieldset>
    <div>
      <Field
        label="Times a month"
        class="short"
        type="number"
        value={edit @draft.monthly_limit}
        required
      />
      <small class="muted">"Passing on a request doesn't use one up."</small>
    </div>
    <Availability offer={edit @draft}/>
    <footer><button class="primary large">"Save my offer"</button></footer>
  </form>
  <Leaving
    circle_id={circle_id}
    hint="Moving away? The family will see that you've left."
    effect="Anything that you've said yes to will go to the next friend."
  />
}

view Availability(edit offer: Draft<Offer>) {
  <fieldset>
    <legend>"Days that usually work"</legend>
    <div class="row">
      for weekday in Weekday.all {
        <label class="choice">
          {weekday.short_name}
          <input type="checkbox" value={weekday} checked={edit @offer.weekdays}/>
        </label>
      }
    </div>
  </fieldset>
  <label>
    <input type="checkbox" role="switch" checked={edit @offer.away}/>"I'll be away, or need a break"
  </label>
  if @offer.away.is_on() {
    <div class="row">
      <Field label="First day" type="date" value={edit @offer.away.first_day} required/>
      <Field label="Last day" type="date" value={edit @offer.away.last_day} required/>
    </div>
  }
}
