// The circles that someone is in, and the form that starts one.
import icons { Icon }
import locale
import router
import text_search
import widgets/combobox
import ../../src/circles { OwnCircle }
import ../../src/roster
import ./layout { Field, UserLayout }

// Most people are in just one circle, so this takes them straight there.
view Start() at "/" in UserLayout {
  live mine = await Server.circles.mine()
  live only_address = if @mine is [only] { address_of(only) } else { none }

  task skip_list {
    restart on @only_address

    if @only_address is some(address) { router.replace(address) }
  }

  <CircleList mine={@mine}/>
}

view CirclesScreen() at "/circles" in UserLayout {
  live mine = await Server.circles.mine()

  <CircleList mine={@mine}/>
}

view CircleList(mine: [OwnCircle]) {
  task live { await Server.follow_changes() }

  <title>"Your circles"</title>
  <h1>"Your circles"</h1>
  for circle in mine { <CircleCard circle={circle}/> }
  <div class="columns">
    <div class="stack way-in">
      <h3><Icon name={icons.house_heart}/>"Holding down the fort?"</h3>
      <p class="muted">"Gather the people who said “let me know if you need anything”."</p>
      <a class="button" class.primary={mine.is_empty()} href="/circles/new">"Start a circle"</a>
    </div>
    <div class="stack way-in">
      <h3><Icon name={icons.hand_heart}/>"Here to help a family?"</h3>
      <p class="muted">"Open the invitation link that they sent you, or ask them for it."</p>
    </div>
  </div>
}

view CircleCard(circle: OwnCircle) {
  <div class="card row circle">
    <span class="tile">
      <Icon name={if circle.standing == :family { icons.house_heart } else { icons.hand_heart }}/>
    </span>
    <div>
      <h2>{circle.name}</h2>
      <p class="muted">
        match circle.standing {
          :waiting => "Waiting for the family to let you in"
          :friend => "You're one of their friends"
          :family => "Your family"
        }
      </p>
    </div>
    if address_of(circle) is some(address) {
      <a class="button end" href={address} aria-label="Open {circle.name}">"Open"</a>
    } else {
      <button class="ghost end" on.click={await Server.roster.leave(circle.id)}>
        "Never mind"
      </button>
    }
  </div>
}

fn address_of(circle: OwnCircle) -> Href? {
  match circle.standing {
    :family => "/family/{circle.id}"
    :friend => "/helping/{circle.id}"
    :waiting => none
  }
}

view NewCircleScreen() at "/circles/new" in UserLayout {
  live zones = await Server.circles.time_zones()

  <title>"Start a circle"</title>
  <hgroup>
    <h1>"Start a circle"</h1>
    <p>"It's private. Nobody gets in unless you let them."</p>
  </hgroup>

  // allow(unchecked-edit): this adds a circle, and only suggests the device's time zone.
  <form
    class="card"
    on.submit={
      id = await Server.circles.start(form)
      router.push("/family/{id}/people")
    }
  >
    <Field label="Family name" name="name" placeholder="The Riveras" required autofocus/>
    <ZoneField zones={@zones}/>
    <footer><button class="primary">"Start our circle"</button></footer>
  </form>
}

view ZoneField(zones: [Text]) {
  var search = ""
  var own_zone = locale.zone_name()
  live matches =
    zones.map(zone => zone_option(zone)).filter(it => text_search.contains(it.label, @search))

  <div>
    <label>
      "Time zone at home"
      <combobox.SearchableSelect
        name="zone"
        options={@matches}
        initial={@own_zone.map(zone => zone_option(zone))}
        on.search={@search = value}
        required
      />
    </label>
  </div>
}

fn zone_option(zone: Str) -> combobox.Option {
  combobox.Option { value: zone, label: zone.replace("_", " ") }
}
