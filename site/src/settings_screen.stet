// The match's terms, the user's own account, and the way out.
import editing { Draft }
import router
import widgets/dialog
import widgets/toasts
import ../../src/couples { Match }
import ../../src/home
import ../../src/subscriptions
import ./account_forms { NameForm, PasswordForm }
import ./layout { Shell }
import ./mail_form { MailForm }
import ./terms_fields { TermsFields }

view SettingsScreen() at "/settings" in Shell {
  live header = await Server.home.header()
  live contest = await Server.couples.mine_if_any()
  live choices = await Server.subscriptions.mine()
  live can_send = await Server.subscriptions.can_send()

  <title>"Settings"</title>
  <main class="flow">
    <h1>"Settings"</h1>
    <div class="halves">
      if @contest is some(contest) {
        <div class="stack">
          <TermsForm contest={contest}/>
          <EndMatch key={contest.id} contest={contest}/>
        </div>
      }
      <div class="stack">
        <MailForm choices={@choices} can_send={@can_send}/>
        <NameForm name={@header.name}/>
        <PasswordForm/>
      </div>
    </div>
  </main>
}

view TermsForm(contest: Match) {
  var draft = Draft.of(contest.terms)

  <form
    class="card"
    edits={edit @draft}
    key={contest.id}
    on.submit={
      await Server.couples.change_terms(contest.id, form)
      toasts.show("The terms are saved, for you both.", kind: :success)
    }
  >
    <h2>"Your match with {contest.partner_name}"</h2>
    <TermsFields draft={edit @draft}/>
    <button class="primary">"Save terms"</button>
  </form>
}

view EndMatch(contest: Match) {
  fn end_match() {
    is_sure = await dialog.confirm(
      "End your match with {contest.partner_name}?",
      "Every day, purchase and pass is deleted, for you both. This can't be undone.",
      accept: "End it and delete everything",
      is_destructive: true,
    )

    if is_sure {
      await Server.couples.end(contest.id)
      router.push("/")
    }
  }

  <div class="card stack">
    <h2>"Stop playing"</h2>
    <p class="muted">
      "Ending the match deletes its history, and leaves you both free to start another."
    </p>
    <div class="row">
      <button class="danger" on.click={await end_match()}>"End the match"</button>
    </div>
  </div>
}
