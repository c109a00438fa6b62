// The family's list of who is in their circle, with the link that invites more.
import avatar { Avatar }
import browser
import calls
import icons { Icon }
import widgets/dialog
import widgets/menus
import widgets/toasts
import ../../src/invitations
import ../../src/roster { Member }
import ./family_layout { FamilyLayout }
import ./leaving { Leaving }

view RosterScreen(circle_id: Text) at "/family/{circle_id}/people" in FamilyLayout {
  live everyone = await Server.roster.list(circle_id)
  live code = await Server.invitations.current_code(circle_id)
  live waiting = @everyone.filter(it => it.standing == :waiting)
  live friends = @everyone.filter(it => it.standing == :friend)
  live family = @everyone.filter(it => it.standing == :family)

  <title>"Your circle"</title>
  <hgroup>
    <h1>"Your circle"</h1>
    <p>"What each friend offers stays private, so nobody ever has to explain a no."</p>
  </hgroup>
  <InvitationCard circle_id={circle_id} code={@code}/>
  if not @waiting.is_empty() {
    <section id="waiting">
      <h2>"Asking to join"</h2>
      <MemberList circle_id={circle_id} members={@waiting}/>
    </section>
  }
  <section id="friends">
    <h2>"Friends"</h2>
    if @friends.is_empty() {
      <p class="empty">"Nobody yet. Send the link to anyone who has offered to help."</p>
    } else {
      <MemberList circle_id={circle_id} members={@friends}/>
    }
  </section>
  <section id="family">
    <h2>"Family"</h2><MemberList circle_id={circle_id} members={@family}/>
  </section>
  if @family.size > 1 {
    <Leaving
      circle_id={circle_id}
      hint="Stepping back? The circle goes on with the rest of the family."
      effect="You'll stop seeing the board and getting its emails. To come back, you'd have to be let in again."
    />
  }
}

view InvitationCard(circle_id: Text, code: Text) {
  var origin = ""
  live link = "{@origin}/join/{code}"

  task read_origin { @origin = "{browser.window.location.origin}" }

  fn copy_link() {
    if await Clipboard.write(@link) {
      toasts.show("Link copied.", kind: :success)
    } else {
      toasts.show(
        "Your browser wouldn't copy it. Select the link and copy it yourself.",
        kind: :error,
      )
    }
  }

  fn replace_link() {
    detail = "The old link will stop working. Nobody is removed."
    if await dialog.confirm("Replace the invitation link?", detail: detail, accept: "Replace it") {
      await Server.invitations.replace_code(circle_id)
    }
  }

  <div class="card stack highlight">
    <h2>"Invite your people"</h2>
    <p>"Send this link by text or in a group chat. You decide who gets in."</p>
    <input aria-label="Invitation link" readonly value={@link}/>
    <div class="row">
      <button class="primary" on.click={await copy_link()}>
        <Icon name={icons.copy_icon}/>"Copy link"
      </button>
      <button class="ghost" on.click={await replace_link()}>"Replace link"</button>
    </div>
  </div>
}

view MemberList(circle_id: Text, members: [Member]) {
  <ul class="list">
    for member in members { <MemberRow circle_id={circle_id} member={member}/> }
  </ul>
}

view MemberRow(circle_id: Text, member: Member) {
  live decision = calls.deciding_on(member)

  fn let_in_as_family() {
    detail = "Family see every request, and can do all that you can, even remove you. They're never asked to help."
    if await dialog.confirm(
      "Is {member.name} family?",
      detail: detail,
      accept: "Yes, they're family",
    ) {
      await Server.roster.let_in(circle_id, member.id, true)
    }
  }

  fn remove() {
    detail = "Anything that they've said yes to will go to the next friend."
    if await dialog.confirm(
      "Remove {member.name}?",
      detail: detail,
      accept: "Remove them",
      is_destructive: true,
    ) {
      await Server.roster.remove(circle_id, @decision.seen)
    }
  }

  <li>
    <Avatar name={member.name}/>
    <div>
      <strong>
        {member.name} if member.is_me { " (you)" }
      </strong>
      <small>{member.email}</small>
    </div>
    if member.standing == :waiting {
      <button
        aria-label="Let {member.name} in"
        on.click={await Server.roster.let_in(circle_id, member.id, false)}
      >
        "Let in"
      </button>
      <menus.Menu class="ghost icon" aria-label="More for {member.name}">
        view label() { <Icon name={icons.ellipsis}/> }
        <menus.MenuItem on.click={await let_in_as_family()}>"Let in as family"</menus.MenuItem>
        <menus.MenuItem on.click={await Server.roster.remove(circle_id, @decision.seen)}>
          "Turn away"
        </menus.MenuItem>
      </menus.Menu>
    } else if not member.is_me {
      <button class="ghost" aria-label="Remove {member.name}" on.click={await remove()}>
        "Remove"
      </button>
    }
  </li>
}
