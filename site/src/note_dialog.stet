// The dialog that asks for an excuse or answers a request, with a few words if the person likes.
import widgets/dialog { Dialog }
import ../../share/details { Note }
import ../../src/couples { Match }
import ../../src/purchases { ShownPurchase }
import ./layout { Field }
import ./words

pub table Step | label: Str                  | button: Str {
  ask          | "Make your case (optional)" | "Send request"
  grant        | "Add a reply (optional)"    | "Excuse it and earn a pass"
  decline      | "Add a reply (optional)"    | "Decline the request"
}

pub view NoteDialog(step: Step, purchase: ShownPurchase, contest: Match, on.send: Note, on.close) {
  live item = purchase.details.item
  live partner = contest.partner_name
  live effect = words.effect(purchase, contest)
  live text = match step {
    :ask =>
      ("Ask {@partner} to excuse “{@item}”?", "{@effect} {@partner} earns a pass by saying yes.")
    :grant => ("Excuse “{@item}”?", "{@effect} This can't be undone.")
    :decline => ("Decline to excuse “{@item}”?", "The purchase stands, and you earn no pass.")
  }

  fn send(note: Note) { await on.send(note) }

  <Dialog aria-label={@text.0} on.close={on.close()}>
    <form key={(purchase.id, step)} on.submit={await send(form)}>
      <hgroup><h2>{@text.0}</h2><p>{@text.1}</p></hgroup>
      <Field label={step.label} name="note" autofocus autocomplete="off"/>
      <footer>
        <button type="button" on.click={on.close()}>"Cancel"</button>
        <button class="primary">{step.button}</button>
      </footer>
    </form>
  </Dialog>
}
