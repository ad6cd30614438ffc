// What the screens share.
import icons { Icon }
import router
import widgets/dialog
import widgets/toasts
import ../../src/home
import ./purchase_forms { CorrectDialog }
import ./sign_in { SignInAgain }

// Goes around every screen, including the sign-in form.
pub view Layout(children: view()) {
  <title>"No Spend Match"</title>
  if Server.session_ended { <SignInAgain/> }

  // An invisible screen keeps its typing and its scroll position.
  <div class.signed-out={Server.session_ended}>children()</div>
  <dialog.ConfirmDialog/>
  <toasts.ToastList/>

  // The last title wins, and the screen's may be private.
  if Server.session_ended { <title>"Sign in again"</title> }
}

// Goes around the screens that need an account.
pub view Shell(children: view()) in Layout {
  live header = await Server.home.header()

  // Shows what the partner does, as they do it.
  task live { await Server.follow_changes() }

  <div class="shell">
    <header>
      <a class="brand" href="/"><Icon name={icons.piggy_bank}/>"No Spend Match"</a>
      <nav>
        <a href="/" aria-current={if_current("")}><Icon name={icons.trophy}/>"Scoreboard"</a>
        if @header.has_match {
          <a href="/excuses" aria-current={if_current("excuses")}>
            <Icon name={icons.ticket}/>
            "Excuses"
            if @header.requests_to_answer > 0 {
              <span class="badge" title="Requests to answer">"{@header.requests_to_answer}"</span>
            }
          </a>
          <a href="/months" aria-current={if_current("months")}>
            <Icon name={icons.calendar_days}/>"Months"
          </a>
        }
        <a href="/settings" aria-current={if_current("settings")}>
          <Icon name={icons.settings}/>
          "Settings"
        </a>
      </nav>
      <div class="row">
        <span class="own-name muted wide-only">{@header.name}</span>
        <button class="ghost small" on.click={Server.sign_out("/")}>"Sign out"</button>
      </div>
    </header>
    children()
  </div>
  <CorrectDialog/>
}

fn if_current(section: Str) -> Literal? {
  if (router.segments().first() else "") == section { "page" } else { none }
}
