// What a visitor sees, at any address.
import icons { Icon }
import ./sign_in { SignInForm }

pub view Welcome() {
  <main class="welcome">
    <div class="pitch stack">
      <Icon name={icons.signpost}/>
      <h1>"Notes From Up the Trail"</h1>
      <p>
        "Hear from the people ahead of you, in the order that you'll walk past what they saw. And know your longest stretch without dependable water before you start it."
      </p>
    </div>
    <SignInForm/>
    <svg class="ridges" viewBox="0 0 120 20" preserveAspectRatio="none" aria-hidden="true">
      <path d="M0 20V11l9-5 7 4 12-9 9 7 6-3 13 8 11-7 8 4 13-9 10 8 8-4 14 7v8z"/>
      <path d="M0 20v-4l14-5 12 4 15-4 17 6 16-5 13 3 16-4 17 5v4z"/>
    </svg>
  </main>
}
