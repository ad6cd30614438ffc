// Requests to answer, purchases that could still be excused, and the story of each pass.
import fields
import icons { Icon }
import extra/data_table
import ../../share/scoring { Side }
import ../../src/couples { Match }
import ../../src/excuses
import ../../src/passes { Excused, PassStory }
import ./layout { Shell }
import ./purchase_row { PurchaseList }
import ./words

view ExcusesScreen() at "/excuses" in Shell {
  live contest = await Server.couples.mine()
  live agenda = await Server.excuses.agenda()
  live history = await Server.passes.history()
  live partner = @contest.partner_name

  <title>"Excuses"</title>
  <main class="flow">
    <hgroup>
      <h1>"Excuses"</h1>
      <p>
        "Excuse {@partner}'s purchase and you earn a pass. Spend it on your own, and {@partner} earns nothing."
      </p>
    </hgroup>
    <div class="halves">
      <div class="stack">
        <div class="wallets">
          <Wallet side={:me} holder="You hold" count={@contest.my_passes}/>
          <Wallet side={:partner} holder="{@partner} holds" count={@contest.partner_passes}/>
        </div>
        <div class="card stack requests">
          <h2>"{@partner} is asking you"</h2>
          if @agenda.to_answer.is_empty() {
            <p class="empty">"There's nothing to answer."</p>
          } else {
            <PurchaseList purchases={@agenda.to_answer} contest={@contest} shows_dates={true}/>
          }
        </div>
      </div>
      <div class="card stack unexcused">
        <h2>"Your unexcused purchases"</h2>
        if @agenda.unexcused.is_empty() {
          <p class="empty">"You have nothing that needs excusing."</p>
        } else {
          <PurchaseList purchases={@agenda.unexcused} contest={@contest} shows_dates={true}/>
        }
      </div>
    </div>
    <div class="card stack">
      <h2>"Every pass so far"</h2>
      <PassTable history={@history} contest={@contest}/>
    </div>
  </main>
}

view Wallet(side: Side, holder: Str, count: Int) {
  <p class="wallet {side.name}" class.none={count == 0}>
    <Icon name={icons.ticket}/>
    <span>"{holder} " <strong>{words.passes(count)}</strong></span>
  </p>
}

data PassRow { id: Text, holder: Text, earned_for: Text, spent_on: Text }

PassRow is fields.Fields

view PassTable(history: List<PassStory>, contest: Match) {
  live rows = history.map(story => PassRow {
    id: story.id,
    holder: words.name_of(story.holder, contest),
    earned_for: describe(story.earned_for),
    spent_on: story.spent_on.map(it => describe(it)) else "Still in hand",
  })

  live columns = [
    data_table.column("holder", "Earned by", sortable: false),
    data_table.column("earned_for", "For excusing", sortable: false),
    data_table.column("spent_on", "Spent on", sortable: false),
  ]
  live table = data_table.table(@rows, row => row.id, @columns)

  <data_table.Table table={@table} label="Passes" empty="Nobody has earned a pass yet."/>
  if @table.page_count > 1 { <data_table.Footer table={@table}/> }
}

fn describe(purchase: Excused) -> Text { "{purchase.item} ({words.short_date(purchase.date)})" }
