// The dialogs that list a purchase and correct one.
import editing { Draft }
import router
import time { Date }
import widgets/dialog { Dialog }
import widgets/toasts
import ../../share/details { Details }
import ../../share/terms { Currency }
import ../../src/couples { Match }
import ../../src/days { Day }
import ../../src/purchases { ListedPurchase, OpenDay }
import ./field { Field }
import ./words

pub view AddDialog(day: Day, contest: Match, on.close) {
  var draft = Draft<Details>.blank()

  // The screen behind may turn to a new match, but what's typed here is for this one.
  var match_id = contest.id

  <Dialog aria-label="List a purchase" on.close={on.close()}>
    <form
      edits={edit @draft}
      key={(@match_id, day.date)}
      on.submit={
        await Server.purchases.add(@match_id, day.date, form)
        on.close()
      }
    >
      <hgroup><h2>"List a purchase"</h2><p>{words.day_name(day.date)}</p></hgroup>
      <DetailsFields draft={edit @draft} currency={day.currency}/>
      if contest.id == @match_id and day.theirs.standing is not :unreported {
        <p class="muted">
          "{contest.partner_name} has reported this day, so this counts at once and can't be taken back."
        </p>
      }
      <footer>
        <button type="button" on.click={on.close()}>"Cancel"</button>
        <button class="primary">"List it"</button>
      </footer>
    </form>
  </Dialog>
}

// The purchase that's being corrected, as it was when its form was opened. Its row can't hold the
// form, since another screen's move or midnight may take that row away while someone is typing.
var correcting: ListedPurchase? = none

pub fn start_correcting(listed: ListedPurchase) { @correcting = listed }

// Draw this once, in the layout. It closes when the screen changes.
pub view CorrectDialog() {
  task close_on_leaving {
    restart on router.url

    @correcting = none
  }

  if @correcting is some(as_opened) {
    <CorrectForm key={as_opened.shown.id} as_opened={as_opened} on.close={@correcting = none}/>
  }
}

// The form shows `current`, which follows other screens' changes for as long as the server has the
// purchase. It sends the match and the count of moves from `as_opened`, so that the server can tell
// if either has changed since.
view CorrectForm(as_opened: ListedPurchase, on.close) {
  live id = as_opened.shown.id
  live match_id = as_opened.shown.match_id
  live correction = Server.purchases.correction(@id)
  live current = @correction?.listed else as_opened
  live open_days = @correction?.open_days else []
  var draft = Draft.of(@current.shown.details)

  // Only `move_to` reads this, to fall back on if the day closes. Saving then says why it can't.
  var as_picked: OpenDay? = none

  // This is none while the purchase is to stay on its day.
  live move_to = @open_days.first_where(it => it.date == @as_picked?.date) else @as_picked

  <Dialog aria-label="Correct a purchase" on.close={on.close()}>
    <form
      edits={edit @draft}
      key={@id}
      on.submit={
        if @move_to?.date is some(date) {
          await Server.purchases.move(@match_id, @id, as_opened.times_moved, date, form)
          toasts.show("“{@draft.item.text()}” is now on {words.short_date(date)}.", kind: :success)
        } else {
          await Server.purchases.correct(@match_id, @id, form)
        }

        on.close()
      }
    >
      <h2>"Correct a purchase"</h2>
      <DetailsFields draft={edit @draft} currency={@move_to?.currency else @current.currency}/>
      <DayField
        listed={@current}
        open_days={@open_days}
        move_to={@move_to}
        on.pick={@as_picked = value}
      />
      <footer>
        <button type="button" on.click={on.close()}>"Cancel"</button>
        <button class="primary">"Save"</button>
      </footer>
    </form>
  </Dialog>
}

// Picking the purchase's own day gives none. This is a plain select and not a combobox, since there
// are at most 34 open days, in order.
view DayField(
  listed: ListedPurchase,
  open_days: List<OpenDay>,
  move_to: OpenDay?,
  on.pick: OpenDay?,
) {
  live own_day = listed.shown.date
  live selected = move_to?.date else @own_day
  live choices = Set.of(open_days.map(it => it.date) + [@own_day, @selected]).into_list().sorted()
  live has_counted = listed.actions.has(:correct) and not listed.actions.has(:move)

  fn pick(date: Date) {
    on.pick(if date == @own_day { none } else { open_days.first_where(it => it.date == date) })
  }

  <div>
    <label>
      "Day"
      <select
        aria-label="Day"
        value={@selected}
        disabled={@has_counted and move_to is none}
        on.change={pick(value)}
      >
        for date in @choices { <option value="{date}">{words.day_name(date)}</option> }
      </select>
      if @has_counted {
        <small>"{words.short_date(@own_day)} has counted, so the purchase stays there."</small>
      } else if move_to?.would_count == true {
        <small>
          "Your partner has reported that day, so this counts at once and can't be moved again or taken back."
        </small>
      }
    </label>
  </div>
}

view DetailsFields(edit draft: Draft<Details>, currency: Currency) {
  <Field label="What was it?" value={edit @draft.item} required autofocus autocomplete="off"/>
  <Field
    label="Price in {currency.code} (optional)"
    value={edit @draft.price}
    inputmode="decimal"
    autocomplete="off"
  />
}
