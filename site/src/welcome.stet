// What a visitor sees.
import icons { Icon }
import ./sign_in { SignInForm }

pub view Welcome() {
  <main class="welcome">
    <div class="stack">
      <Icon name={icons.fence} class="mark"/>
      <h1>"Consent Along the Fence"</h1>
      <p class="muted">
        "Need a fence that's taller, or closer to the line, than the village allows?"
      </p>
      <ol>
        <li>"Describe your fence, a section at a time."</li>
        <li>"The neighbors beside it consent or object."</li>
        <li>"The clerk marks your file complete."</li>
      </ol>
    </div>
    <SignInForm/>
  </main>
}
