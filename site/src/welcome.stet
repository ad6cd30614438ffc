// What a visitor sees: the game in three rules, and the form to sign in or join.
import icons { Icon }
import router
import ./sign_in { SignInForm }

pub view Welcome() {
  <main class="welcome">
    <div class="stack">
      <p class="name"><Icon name={icons.piggy_bank}/>"No Spend Match"</p>
      <h1>"Which of you can resist buying " <em>"that thing?"</em></h1>
      <HowItWorks/>
    </div>
    <div class="stack">
      if router.segments() == ["join"] {
        <p class="alert primary">"You've been invited. Sign in or create an account to accept."</p>
      }
      <SignInForm/>
    </div>
  </main>
}

pub view HowItWorks() {
  <ul class="steps">
    <li>
      <Icon name={icons.calendar_check}/>
      <p>
        <strong>"Report every day."</strong>
        "Say that you stayed clear, or list what you bought on impulse. A day counts once you both have."
      </p>
    </li>
    <li>
      <Icon name={icons.trophy}/>
      <p>
        <strong>"Win the month."</strong>
        "A day goes to whoever alone stayed clear, and the month to whoever wins more days. Nobody wins by not reporting."
      </p>
    </li>
    <li>
      <Icon name={icons.ticket}/>
      <p>
        <strong>"Forgive, and be forgiven."</strong>
        "Excuse your partner's purchase when they ask, and you earn a pass for one of your own."
      </p>
    </li>
  </ul>
}
