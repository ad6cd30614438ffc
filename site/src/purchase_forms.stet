// The dialogs that list a purchase and correct one.
import editing { Draft }
import widgets/dialog { Dialog }
import ../../share/details { Details }
import ../../share/terms { Currency }
import ../../src/couples { Match }
import ../../src/days { Day }
import ../../src/purchases { ShownPurchase }
import ./layout { Field }
import ./words

pub view AddDialog(day: Day, contest: Match, on.close) {
  var draft = Draft<Details>.blank()

  <Dialog aria-label="List a purchase" on.close={on.close()}>
    <form
      edits={edit @draft}
      key={day.date}
      on.submit={
        await Server.purchases.add(day.date, form)
        on.close()
      }
    >
      <hgroup><h2>"List a purchase"</h2><p>{words.day_name(day.date)}</p></hgroup>
      <DetailsFields draft={edit @draft} currency={day.currency}/>
      if day.theirs.standing is not :unreported {
        <p class="muted">
          "{contest.partner_name} has reported this day, so this counts at once and can't be taken back."
        </p>
      }
      <footer>
        <button type="button" on.click={on.close()}>"Cancel"</button>
        <button class="primary">"List it"</button>
      </footer>
    </form>
  </Dialog>
}

pub view CorrectDialog(purchase: ShownPurchase, currency: Currency, on.close) {
  var draft = Draft.of(purchase.details)

  <Dialog aria-label="Correct a purchase" on.close={on.close()}>
    <form
      edits={edit @draft}
      key={purchase.id}
      on.submit={
        await Server.purchases.correct(purchase.id, form)
        on.close()
      }
    >
      <h2>"Correct a purchase"</h2>
      <DetailsFields draft={edit @draft} currency={currency}/>
      <footer>
        <button type="button" on.click={on.close()}>"Cancel"</button>
        <button class="primary">"Save"</button>
      </footer>
    </form>
  </Dialog>
}

view DetailsFields(edit draft: Draft<Details>, currency: Currency) {
  <Field label="What was it?" value={edit @draft.item} required autofocus autocomplete="off"/>
  <Field
    label="Price in {currency.code} (optional)"
    value={edit @draft.price}
    inputmode="decimal"
    autocomplete="off"
  />
}
