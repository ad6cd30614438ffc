// One day, with both partners' reports. This is where a day is reported.
import avatar { Avatar }
import icons { Icon }
import ../../share/scoring { Side, Standing }
import ../../src/couples { Match }
import ../../src/days { Day, PartnersDay }
import ./purchase_forms { AddDialog }
import ./purchase_row { PurchaseList }
import ./words

pub view DayCard(day: Day, contest: Match, title: Str) {
  <div class="card day">
    <div class="row">
      <h2>{title}</h2>
      <span class="badge end outcome {day.outcome.name}">{headline(day, contest)}</span>
    </div>
    <Report side={:me} report={day.mine} contest={contest}>
      if day.is_open {
        <ReportButtons key={day.date} day={day} contest={contest}/>
      }
    </Report>
    <Report side={:partner} report={day.theirs} contest={contest}/>
  </div>
}

fn headline(day: Day, contest: Match) -> Text {
  if day.outcome is not :not_counted or not day.is_open {
    return words.outcome(day.outcome, contest)
  }

  match (day.mine.standing, day.theirs.standing) {
    (:unreported, :unreported) => "Waiting for you both"
    (:unreported, _) => "Waiting for you"
    else => "Waiting for {contest.partner_name}"
  }
}

view Report(side: Side, report: PartnersDay, contest: Match, children: view()) {
  <div class="report {side.name}">
    <div class="who">
      <Initials side={side} contest={contest}/>
      <h3>{words.name_of(side, contest)}</h3>
      <p class="standing {report.standing.name}">{standing_words(report)}</p>
    </div>
    if not report.purchases.is_empty() {
      <PurchaseList purchases={report.purchases} contest={contest}/>
    }
    children()
  </div>
}

fn standing_words(report: PartnersDay) -> Str {
  match report.standing {
    :unreported => "No report"
    :clear => if report.purchases.is_empty() { "Stayed clear" } else { "Clear, with an excuse" }
    :spent => "Spent"
  }
}

pub view Initials(side: Side, contest: Match) {
  <Avatar
    class={side.name}
    name={if side is :me { contest.my_name } else { contest.partner_name }}
  />
}

view ReportButtons(day: Day, contest: Match) {
  var is_adding = false

  <div class="row" class.choice={day.mine.standing is :unreported}>
    if day.mine.standing is :unreported {
      <button class="primary" on.click={await Server.days.report_clear(contest.id, day.date)}>
        <Icon name={icons.check}/>
        "I stayed clear"
      </button>
      <button on.click={@is_adding = true}>
        <Icon name={icons.shopping_bag}/>"I bought something"
      </button>
    } else {
      <button class="ghost small" on.click={@is_adding = true}>
        <Icon name={icons.plus}/>"Add a purchase"
      </button>
    }
  </div>
  if @is_adding {
    <AddDialog day={day} contest={contest} on.close={@is_adding = false}/>
  }
}
