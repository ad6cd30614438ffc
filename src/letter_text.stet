// How each mail is worded. Nothing here sees what's saved.
import time { Date, YearMonth }
import zone
import ../share/phrases
import ./letters { Contents, MonthResult, ToDo }

pub data Wording { subject: Text, text: Text }

pub fn word(contents: Contents, site_url: Href) -> Wording {
  partner = one_line(contents.partner_name)
  Wording { subject, text } = match contents.news {
    :reminder(to_do) => reminder(to_do, "{site_url}/")
    :request(day) => request(partner, day, "{site_url}/excuses")
    :answer(day, is_granted) => answer(partner, day, is_granted, "{site_url}/days/{day}")
    :month_result(final) => month_result(partner, final, "{site_url}/months/{final.month}")
  }

  // A browser doesn't send what follows the # to any server, so the code stays out of access logs.
  stop_link: Href = "{site_url}/stop-mail#{contents.stop_code}"
  Wording { subject, text: "{text}\n\nTo turn off all mail like this:\n{stop_link}\n" }
}

fn reminder(to_do: ToDo, link: Href) -> Wording {
  var tasks = List<Text>(), paragraphs = List<Text>()
  if not to_do.unreported.is_empty() {
    tasks.push("{to_do.unreported.size.with_noun("day", "days")} to report")
    listed = to_do.unreported.map(date => "- {day_name(date)}")
    paragraphs.push("You haven't reported:\n{listed.join("\n")}")
  }

  if to_do.requests > 0 {
    tasks.push("{to_do.requests.with_noun("request", "requests")} to answer")
    paragraphs.push(
      "{to_do.requests.with_noun("request is", "requests are")} waiting for your answer."
    )
  }

  if to_do.closing is some(closing) {
    month = month_name(closing.month)
    paragraphs.push(
      "{month} is open through {short_date(closing.last_open_day)}, and then it closes."
    )
    if closing.risk is some(risk) {
      paragraphs.push(match risk {
        :spoiled => "As it stands, {month} will have no winner, because your reports are missing for days when your partner was clear."
        :at_risk(unreported) => phrases.win_at_risk(month, unreported)
      })
    }
  }

  paragraphs.push("Catch up:\n{link}")
  Wording { subject: "You have {tasks.join(" and ")}", text: paragraphs.join("\n\n") }
}

fn request(partner: Str, day: Date, link: Href) -> Wording {
  Wording {
    subject: "{partner} asks you to excuse a purchase",
    text: "{partner} asks you to excuse a purchase from {day_name(day)}.\n\nAnswer it:\n{link}",
  }
}

fn answer(partner: Str, day: Date, is_granted: Bool, link: Href) -> Wording {
  subject: Text = "{partner} {if is_granted { "granted" } else { "declined" }} your request"
  Wording {
    subject,
    text: "{subject} to excuse a purchase from {day_name(day)}.\n\nSee the day:\n{link}",
  }
}

fn month_result(partner: Str, final: MonthResult, link: Href) -> Wording {
  MonthResult { month, ending, score, stake, stake_change } = final
  name: Text = "{month_name(month)} {month.year}"
  var stake_lines: List<Text> = ["Played for: {phrases.stake(stake)}"]
  if stake_change is some(change) {
    stake_lines.push(
      phrases.stake_change(change, month_name(month), short_date(change.day), partner)
    )
  }

  text: Text = """
    {name}: {phrases.result(ending, score, partner)}.
    Score: You {score.mine}, {partner} {score.theirs}
    {stake_lines.map(line => one_line(line)).join("\n")}

    See the month:
    {link}
    """

  Wording { subject: "The result for {name}", text }
}

// What people type may hold a line break or another control character, which a subject can't.
fn one_line(typed: Str) -> Text {
  var line = ""
  for c in typed.chars {
    line.push_char(if c < ' ' or c == '\u{7f}' { ' ' } else { c })
  }

  line
}

// As in "Monday, Mar 1".
fn day_name(date: Date) -> Text { zone.format("%A, %b %-d", date.start_of_day()) }

fn short_date(date: Date) -> Text { zone.format("%b %-d", date.start_of_day()) }

// As in "March".
fn month_name(month: YearMonth) -> Text { time.month_names[month.month - 1] }
