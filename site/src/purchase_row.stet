// One purchase, with a button for each thing that the server would let the viewer do to it.
import calls { Seen }
import icons { Icon }
import ../../src/couples { Match }
import ../../src/excuses
import ../../src/passes
import ../../src/purchases { ListedPurchase, ShownPurchase }
import ./decision_dialogs { NoteDialog, SpendDialog, Step }
import ./purchase_forms
import ./words

// `shows_dates` is for a list that mixes days.
pub view PurchaseList(purchases: List<ListedPurchase>, contest: Match, shows_dates: Bool = false) {
  <ul class="purchases" tabindex="-1">
    for listed in purchases key listed.shown.id {
      <PurchaseRow listed={listed} contest={contest} shows_date={shows_dates}/>
    }
  </ul>
}

view PurchaseRow(listed: ListedPurchase, contest: Match, shows_date: Bool) {
  live purchase = listed.shown

  <li class="purchase" tabindex="-1">
    <div class="title">
      <div class="row">
        <strong>{@purchase.details.item}</strong>
        <StatusBadge listed={listed} contest={contest}/>
      </div>
      if @purchase.details.price is some(price) {
        <span class="number">{words.money(price, listed.currency)}</span>
      }
    </div>
    if shows_date {
      <a class="date" href="/days/{@purchase.date}">{words.day_name(@purchase.date)}</a>
    }
    <Conversation purchase={@purchase} contest={contest}/>
    if not listed.actions.is_empty() {
      <p class="effect muted">{words.effect(@purchase, contest)}</p>
      <Buttons listed={listed} contest={contest}/>
    }
  </li>
}

view StatusBadge(listed: ListedPurchase, contest: Match) {
  live purchase = listed.shown
  live judge = if @purchase.buyer is :me { contest.partner_name } else { "you" }

  match @purchase.status {
    :listed | :withdrawn => {}
    :asked if listed.actions.is_empty() => <span class="badge">"Never answered"</span>
    :asked => <span class="badge warning">"Waiting for {@judge}"</span>
    :declined => <span class="badge danger">"Declined by {@judge}"</span>
    :granted => <span class="badge success">"Excused by {@judge}"</span>
    :passed(_) => <span class="badge success">"Excused with a pass"</span>
  }
}

view Conversation(purchase: ShownPurchase, contest: Match) {
  for (side, said) in [(purchase.buyer, purchase.plea), (purchase.buyer.other(), purchase.reply)]
      key side {
    if not said.is_blank() {
      <p class="said {side.name}"><b>"{words.name_of(side, contest)}: "</b>"“{said}”"</p>
    }
  }
}

type OpenDialog = note(Step) | spend

view Buttons(listed: ListedPurchase, contest: Match) {
  live purchase = listed.shown
  live item = @purchase.details.item

  // allow(unchecked-edit): a button with no dialog decides on what the page shows at the press.
  live as_shown = Seen.of(@purchase)
  var open_dialog: OpenDialog? = none

  action spend_pass(seen: Seen<ShownPurchase>) {
    overlap if running

    @open_dialog = none
    await Server.passes.spend(seen)
  }

  <div class="row">
    if listed.actions.has(:answer) {
      <button
        class="primary small"
        aria-label="Excuse {@item}"
        on.click={@open_dialog = :note(:grant)}
      >
        "Excuse it"
      </button>
      <button class="small" aria-label="Decline {@item}" on.click={@open_dialog = :note(:decline)}>
        "Decline"
      </button>
    }
    if listed.actions.has(:ask) {
      <button
        class="small"
        aria-label="Ask to excuse {@item}"
        on.click={@open_dialog = :note(:ask)}
      >
        <Icon name={icons.hand_heart}/>
        if @purchase.status is :listed { "Ask to excuse" } else { "Ask again" }
      </button>
    }
    if listed.actions.has(:spend_pass) {
      <button
        class="small"
        aria-label="Spend a pass on {@item}"
        aria-busy={spend_pass.running}
        on.click={@open_dialog = :spend}
      >
        <Icon name={icons.ticket}/>
        "Spend a pass"
      </button>
    }
    if listed.actions.has(:withdraw) {
      <button
        class="ghost small"
        aria-label="Withdraw the request for {@item}"
        on.click={await Server.excuses.withdraw(@as_shown)}
      >
        "Withdraw"
      </button>
    }
    if listed.actions.has(:correct) {
      <button
        class="ghost small"
        aria-label="Correct {@item}"
        on.click={purchase_forms.start_correcting(listed)}
      >
        "Correct"
      </button>
    }
    if listed.actions.has(:take_back) {
      <button
        class="ghost small"
        aria-label="Take back {@item}"
        on.click={await Server.purchases.take_back(@as_shown)}
      >
        "Take back"
      </button>
    }
  </div>
  match @open_dialog {
    none => {}
    some(:note(step)) => <NoteDialog
      step={step}
      purchase={@purchase}
      contest={contest}
      on.close={@open_dialog = none}
    />
    some(:spend) => <SpendDialog
      purchase={@purchase}
      contest={contest}
      on.spend={spend_pass(value)}
      on.close={@open_dialog = none}
    />
  }
}
