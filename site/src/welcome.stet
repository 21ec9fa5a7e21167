// What a visitor sees first.
import ./sign_in { SignInForm }

pub view Welcome() {
  <div class="welcome">
    <div class="stack">
      <p class="greeting">"Wamkelekile · Welkom · Welcome"</p>
      <h1>"No utility bill? You still get a library card."</h1>
      <p class="lead">
        "Everyone starts with a card. To borrow more, bring what you have. Community letters and school references count here, as well as official documents."
      </p>
      <p><a href="/levels">"See what card you could get"</a></p>
      <p class="muted">"No email address? Come to the desk, and we'll give you a card there."</p>
    </div>
    <SignInForm/>
  </div>
}
