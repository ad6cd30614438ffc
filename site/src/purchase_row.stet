// One purchase, with a button for each thing that the server would let the viewer do to it.
import calls
import icons { Icon }
import ../../src/couples { Match }
import ../../src/purchases { ListedPurchase }
import ./purchase_forms { CorrectDialog }
import ./words

pub view PurchaseRow(listed: ListedPurchase, contest: Match) {
  live purchase = listed.shown
  live item = @purchase.details.item
  live decision = calls.deciding_on(@purchase)
  var is_correcting = false

  <li class="purchase" tabindex="-1">
    <div class="title">
      <strong>{@item}</strong>
      if @purchase.details.price is some(price) {
        <span class="number">{words.money(price, contest)}</span>
      }
    </div>
    if not listed.actions.is_empty() {
      <div class="row">
        if listed.actions.has(:correct) {
          <button class="ghost small end" aria-label="Correct {@item}" on.click={@is_correcting = true}>
            "Correct"
          </button>
        }
        if listed.actions.has(:take_back) {
          <button class="ghost small" aria-label="Take back {@item}" on.click={await Server.purchases.take_back(@decision.seen)}>
            "Take back"
          </button>
        }
      </div>
    }
    if @is_correcting {
      <CorrectDialog purchase={@purchase} contest={contest} on.close={@is_correcting = false}/>
    }
  </li>
}
