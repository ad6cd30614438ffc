import time
import server/scenarios { Checkpoint, checkpoint, move_clock, wait }

// A time in 2027 and in UTC, as in "03-01 20:00".
fn time_until(when: Str) -> Duration {
  then = time.parse("2027-{when.replace(" ", "T")}:00Z") else panic("{when} isn't a time")
  Duration.from_ms(then.ms() - checkpoint().at)
}

pub fn wait_until(when: Str) { wait(time_until(when), jumps: 10) }

// Sets the clock, so nothing that was due in between happens on time.
pub fn skip_to(when: Str) { move_clock(time_until(when)) }

pub data Received { to: Text, subject: Text, text: Text }

fn path_in(line: Str) -> Text {
  line.strip_prefix("https://app.example") else panic("{line} isn't a link")
}

// Where the mail's first link leads.
pub fn Received.link(self) -> Text {
  path_in(@text.lines().first_where(line => line.starts_with("https:")) else "")
}

pub fn Received.stop_link(self) -> Text { path_in(@text.lines().last() else "") }

// All but the link that turns mail off, and the words before that.
pub fn Received.body(self) -> Text { @text.cut_text("\n\nTo turn off all mail like this:\n").0 }

// The mail that the relay has taken for Ann, Bo and Cy.
pub type Inboxes { since: Checkpoint, read_so_far: Map<Text, Int> = Map() }

pub fn Inboxes.new() -> Inboxes { Inboxes { since: checkpoint() } }

// The mail that has come since the last look, beginning with Ann's.
pub fn Inboxes.unread(edit self) -> List<Received> {
  var found = List<Received>()
  for to in ["Ann", "Bo", "Cy"] {
    all = @since.outgoing_calls("MAIL {to}@example.com")
    for call in all[(@read_so_far.get(to) else 0)..] {
      found.push(Received {
        to,
        subject: call.header("subject"),
        text: call.body.lines().join("\n"),
      })
    }

    @read_so_far[to] = all.size
  }

  found
}

pub fn Inboxes.by(edit self, when: Str) -> List<Received> {
  wait_until(when)
  @unread()
}

pub fn Inboxes.subjects_by(edit self, when: Str) -> List<Text> {
  @by(when).map(it => "{it.to}: {it.subject}")
}

// Each reminder's owner and the days that it lists, as in "Bo: Mar 1, Mar 2".
pub fn Inboxes.days_by(edit self, when: Str) -> List<Text> {
  @by(when).map(it => {
    days = it.text.lines().filter_map(line => line.strip_prefix("- ")?.cut_text(", ").1)
    "{it.to}: {days.join(", ")}"
  })
}
