// The first screen for someone who has no match: they set its terms, and send their partner a link.
import browser { window }
import editing { Draft }
import icons { Icon }
import locale
import widgets/toasts
import ../../share/terms { Terms }
import ../../src/invitations { SentInvitation }
import ./terms_fields { TermsFields }
import ./welcome { HowItWorks }

pub view Inviting(sent: SentInvitation?) {
  <hgroup>
    <h1>"It takes two"</h1>
    <p>"Invite your partner. If they've sent you a link, open that instead."</p>
  </hgroup>
  <div class="columns" style.--gap="3rem">
    if sent is some(invitation) { <LinkToSend invitation={invitation}/> } else { <InviteForm/> }
    <HowItWorks/>
  </div>
}

view InviteForm() {
  var draft = Draft<Terms>.blank().preset((edit new) => {
    new.set(Terms { stake: "", currency: :usd, zone: locale.zone_name() else "UTC" })
  })

  <form class="card" edits={edit @draft} key={1} on.submit={await Server.invitations.create(form)}>
    <h2>"Start a match"</h2>
    <TermsFields draft={edit @draft}/>
    <button class="primary">"Get a link for your partner"</button>
  </form>
}

view LinkToSend(invitation: SentInvitation) {
  var origin = ""

  // A browser doesn't send what follows the # to any server, so the code stays out of access logs.
  live link = "{@origin}/join#{invitation.code}"

  // The server draws this screen first, and doesn't know the address that it's reached by.
  task find_origin { @origin = window.origin }

  fn copy_link() {
    if await Clipboard.write(@link) {
      toasts.show("The link is copied.", kind: :success)
    } else {
      toasts.show("Select the link, and copy it from there.", kind: :warning)
    }
  }

  <div class="card stack">
    <h2>"Waiting for your partner"</h2>
    <label>
      "Send them this link"
      <input readonly value={@link}/>
      <small>
        "It works once, until {locale.moment_date(invitation.expires)}. Whoever accepts it becomes your partner."
      </small>
    </label>
    <div class="row">
      <button class="primary" on.click={await copy_link()}>
        <Icon name={icons.link}/>"Copy link"
      </button>
      <button class="ghost" on.click={await Server.invitations.cancel()}>
        "Cancel invitation"
      </button>
    </div>
  </div>
}
