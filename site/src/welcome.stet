// What a visitor sees: the idea of the game, and the sign-in form.
import ./layout { Brand }
import ./sign_in { SignInForm }

pub view Welcome() {
  <main class="welcome">
    <div class="pitch">
      <Brand/>
      <p class="headline">"One names the number." <br/> "The rest take sides."</p>
      <p class="muted">
        "An estimation league for the office. Set a line that splits the room, or spot the one that doesn't."
      </p>
      <Distribution/>
    </div>
    <SignInForm/>
  </main>
}

// A skewed distribution, cut at its median.
view Distribution() {
  <svg viewBox="0 0 400 170" role="img" aria-label="A curve, split by a line into under and over">
    <path class="under" d="M0 160 C60 160 75 35 130 35 C143 35 155 42 165 52 V160 Z"/>
    <path class="over" d="M165 52 C215 102 250 158 400 160 H165 Z"/>
    <line x1="165" y1="8" x2="165" y2="168"/>
    <text class="under" x="118" y="138">"Under"</text>
    <text class="over" x="203" y="138">"Over"</text>
    <text x="208" y="22">"Your line"</text>
  </svg>
}
