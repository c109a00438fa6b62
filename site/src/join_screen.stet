// Where an invitation link leads.
import router
import ../../src/invitations
import ./layout { Brand, Layout }
import ./welcome { Welcome }

view JoinScreen(code: Text) at "/join/{code}" in Layout {
  live invitation = await Server.invitations.open(code)
  live headline = "You're invited to help {@invitation.family_name}."

  <title>"Your invitation"</title>
  if @invitation.is_signed_in {
    <main class="flow narrow">
      <Brand/>
      <h1>{@headline}</h1>
      if @invitation.standing is none {
        <p>
          "You choose what you can do, and how often. You're only ever asked within that, and if you pass, the family isn't told."
        </p>
        <p class="muted">"They'll see your name and email address, so that they know it's you."</p>
        <div class="row">
          <button
            class="primary"
            on.click={
              await Server.invitations.ask_to_join(code)
              router.push("/")
            }
          >
            "Ask to join"
          </button>
        </div>
      } else {
        <p>"This is one of your circles already. " <a href="/circles">"Go to your circles"</a></p>
      }
    </main>
  } else {
    <Welcome headline={@headline}/>
  }
}
