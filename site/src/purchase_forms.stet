// The dialogs that list a purchase and correct one.
import editing { Draft }
import router
import time { Date }
import widgets/dialog { Dialog }
import widgets/toasts
import ../../share/details { Details }
import ../../share/terms { Currency }
import ../../src/couples { Match }
import ../../src/days { Day }
import ../../src/purchases { ListedPurchase, OpenDay }
import ./layout { Field }
import ./words

pub view AddDialog(day: Day, contest: Match, on.close) {
  var draft = Draft<Details>.blank()

  // The screen behind may turn to a new match, but what's typed here is for this one.
  var match_id = contest.id

  <Dialog aria-label="List a purchase" on.close={on.close()}>
    <form
      edits={edit @draft}
      key={(@match_id, day.date)}
      on.submit={
        await Server.purchases.add(@match_id, day.date, form)
        on.close()
      }
    >
      <hgroup><h2>"List a purchase"</h2><p>{words.day_name(day.date)}</p></hgroup>
      <DetailsFields draft={edit @draft} currency={day.currency}/>
      if contest.id == @match_id and day.theirs.standing is not :unreported {
        <p class="muted">
          "{contest.partner_name} has reported this day, so this counts at once and can't be taken back."
        </p>
      }
      <footer>
        <button type="button" on.click={on.close()}>"Cancel"</button>
        <button class="primary">"List it"</button>
      </footer>
    </form>
  </Dialog>
}

// The purchase that's being corrected, as it was when its form was opened. Its row can't hold the
// form, since another screen's move or midnight may take that row away while someone is typing.
var correcting: ListedPurchase? = none

pub fn start_correcting(listed: ListedPurchase) { @correcting = listed }

// Draw this once, in the layout. It closes when the screen changes.
pub view CorrectDialog() {
  task close_on_leaving {
    restart on router.url

    @correcting = none
  }

  if @correcting is some(opened) {
    <CorrectForm key={opened.shown.id} opened={opened} on.close={@correcting = none}/>
  }
}

view CorrectForm(opened: ListedPurchase, on.close) {
  live id = opened.shown.id
  live correction = Server.purchases.correction(@id)
  live listed = @correction?.listed else opened
  var draft = Draft.of(@listed.shown.details)

  // This is none while the day is left alone.
  var new_day: OpenDay? = none

  live open_days = @correction?.open_days else []

  // A day that has closed since it was picked stays in the list, so that saving says why not.
  live target = @open_days.first_where(it => it.date == @new_day?.date) else @new_day
  live day = @target?.date else @listed.shown.date
  live dates =
    Set.of(@open_days.map(it => it.date) + [@listed.shown.date, @day]).into_list().sorted()
  live is_fixed = @listed.actions.has(:correct) and not @listed.actions.has(:change_day)

  fn pick(date: Date) {
    @new_day = if date == @listed.shown.date {
      none
    } else {
      @open_days.first_where(it => it.date == date)
    }
  }

  <Dialog aria-label="Correct a purchase" on.close={on.close()}>
    <form
      edits={edit @draft}
      key={@id}
      on.submit={
        if @new_day?.date is some(date) {
          await Server.purchases.move(opened.shown.match_id, @id, opened.times_moved, date, form)
          toasts.show("“{@draft.item.text()}” is now on {words.short_date(date)}.", kind: :success)
        } else {
          await Server.purchases.correct(opened.shown.match_id, @id, form)
        }

        on.close()
      }
    >
      <h2>"Correct a purchase"</h2>
      <DetailsFields draft={edit @draft} currency={@target?.currency else @listed.currency}/>
      <div>
        <label>
          "Day"
          <select
            aria-label="Day"
            value={@day}
            disabled={@is_fixed and @new_day is none}
            on.change={pick(value)}
          >
            for date in @dates { <option value="{date}">{words.day_name(date)}</option> }
          </select>
          if @is_fixed {
            <small>
              "{words.short_date(@listed.shown.date)} has counted, so the purchase stays there."
            </small>
          } else if @target?.would_count == true {
            <small>
              "Your partner has reported that day, so this counts at once and can't be moved again or taken back."
            </small>
          }
        </label>
      </div>
      <footer>
        <button type="button" on.click={on.close()}>"Cancel"</button>
        <button class="primary">"Save"</button>
      </footer>
    </form>
  </Dialog>
}

view DetailsFields(edit draft: Draft<Details>, currency: Currency) {
  <Field label="What was it?" value={edit @draft.item} required autofocus autocomplete="off"/>
  <Field
    label="Price in {currency.code} (optional)"
    value={edit @draft.price}
    inputmode="decimal"
    autocomplete="off"
  />
}
