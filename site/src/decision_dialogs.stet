// The dialogs that decide about a purchase. Each has its own `deciding_on`, so that a press is only
// stopped by a change that came after it opened.
import calls { Seen }
import widgets/dialog { AlertDialog, Dialog }
import widgets/toasts
import ../../share/details { Note }
import ../../src/couples { Match }
import ../../src/excuses
import ../../src/purchases { ShownPurchase }
import ./field { Field }
import ./words

pub table Step | label: Str                  | button: Str {
  ask          | "Make your case (optional)" | "Send request"
  grant        | "Add a reply (optional)"    | "Excuse it and earn a pass"
  decline      | "Add a reply (optional)"    | "Decline the request"
}

// Asks for an excuse or answers a request, with a few words if the person likes. It makes its own
// call, since it stays open until that's saved, so that a refusal doesn't lose what was typed.
pub view NoteDialog(step: Step, purchase: ShownPurchase, contest: Match, on.close) {
  live decision = calls.deciding_on(purchase)
  live item = purchase.details.item
  live partner = contest.partner_name
  live effect = words.effect(purchase, contest)
  live title = match step {
    :ask => "Ask {@partner} to excuse “{@item}”?"
    :grant => "Excuse “{@item}”?"
    :decline => "Decline to excuse “{@item}”?"
  }

  live explanation = match step {
    :ask => "{@effect} {@partner} earns a pass by saying yes."
    :grant => "{@effect} This can't be undone."
    :decline => "The purchase stands, and you earn no pass."
  }

  fn send(note: Note) {
    match step {
      :ask => await Server.excuses.ask(@decision.seen, note)
      :decline => await Server.excuses.decline(@decision.seen, note)
      :grant => {
        await Server.excuses.grant(@decision.seen, note)
        toasts.show("You've earned a pass.", kind: :success)
      }
    }

    on.close()
  }

  <Dialog aria-label={@title} on.close={on.close()}>
    <form key={(purchase.id, step)} on.submit={await send(form)}>
      <hgroup><h2>{@title}</h2><p>{@explanation}</p></hgroup>
      <Field label={step.label} name="note" autofocus autocomplete="off"/>
      <footer>
        <button type="button" on.click={on.close()}>"Cancel"</button>
        <button class="primary">{step.button}</button>
      </footer>
    </form>
  </Dialog>
}

// Nothing is typed here, so this closes at the press, and hands the call to the row, which outlasts
// it. It isn't a `dialog.confirm`, since it has to notice just the changes that come while it's
// open.
pub view SpendDialog(
  purchase: ShownPurchase,
  contest: Match,
  on.spend: Seen<ShownPurchase>,
  on.close,
) {
  live decision = calls.deciding_on(purchase)
  live title = "Spend a pass on “{purchase.details.item}”?"

  <AlertDialog aria-label={@title} on.close={on.close()}>
    <hgroup>
      <h2>{@title}</h2>
      <p>"{words.effect(purchase, contest)} You have {words.passes(contest.my_passes)}."</p>
    </hgroup>
    <footer>
      <button on.click={on.close()}>"Cancel"</button>
      <button class="primary" on.click={on.spend(@decision.seen)}>"Spend it"</button>
    </footer>
  </AlertDialog>
}
