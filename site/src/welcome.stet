// What a visitor sees: what the app is for, and the form to sign in or join.
import ./sign_in { SignInForm }

pub view Welcome() {
  <main class="welcome">
    <div class="stack">
      <h1>"A bed across the firebreak"</h1>
      <p>
        "A fire runs through homes that touch, so the neighbour who would take you in may lose their home on the same night. Agree now on a place to sleep on the other side of a road or open ground."
      </p>
      <Street/>
    </div>
    <SignInForm/>
  </main>
}

// Two rows of homes with a road between them, and the way from one to the other.
view Street() {
  <svg class="street" viewBox="0 0 440 150" aria-hidden="true">
    <path class="road" d="M205 118h30l22 32h-74z"/>
    <path class="lane" d="M220 121v28"/>
    for i, height in [46, 58, 42, 52] key i {
      <Home x={8 + i * 46} height={height} class="near"/>
      <Home x={386 - i * 46} height={100 - height} class="far"/>
    }
    <path class="way" d="M77 46C130-8 280-8 314 46"/>
    <path class="way-head" d="m304 42 12 7 1-14"/>
  </svg>
}

view Home(x: Int, height: Int, ...g) {
  <g ...>
    <path class="wall" d="M{x} 118v-{height}l46-6V118z"/>
    <path class="roof" d="M{x - 2} {118 - height}l50-6"/>
    <rect class="door" x={x + 8} y="92" width="12" height="26"/>
    <rect class="window" x={x + 27} y="88" width="11" height="11"/>
  </g>
}
