// What a visitor sees first: what the app is for, beside the sign-in form.
import icons { Icon }
import ./layout { Brand }
import ./sign_in { SignInForm }

pub view Welcome(headline: Str) {
  <main class="welcome">
    <div class="stack pitch">
      <Brand/>
      <h1>{headline}</h1>
      <p class="muted">
        "During a deployment, the hardest part of getting help is choosing whom to ask. Here, nobody has to choose."
      </p>
    </div>
    <div class="entry"><SignInForm/></div>
    <ol class="stack">
      <Step icon={icons.hand_heart} title="Friends offer once">
        "Mowing, school pickups, a meal. Each says how many times a month they can help."
      </Step>
      <Step icon={icons.repeat} title="Each request finds its own way">
        "It goes to one friend at a time, starting with whoever helped longest ago."
      </Step>
      <Step icon={icons.eye_off} title="Passing is private">
        "The family sees who said yes, and never who couldn't."
      </Step>
    </ol>
  </main>
}

view Step(icon: icons.Drawing, title: Str, children: view()) {
  <li>
    <span class="tile"><Icon name={icon}/></span>
    <div><strong>{title}</strong><p class="muted">children()</p></div>
  </li>
}
