// Which mail someone wants, and when.
import time { Hour }

// `requests` covers their answers too. The hour is in the match's time zone.
pub data MailChoices { reminders: Bool, requests: Bool, results: Bool, hour: Hour }

pub const at_first = MailChoices { reminders: true, requests: true, results: true, hour: 20 }

pub fn MailChoices.all_off(self) -> MailChoices {
  // The rules and the mutations both call this, so only this claim would notice a slip in it.
  claim not (result.reminders or result.requests or result.results) and result.hour == @hour

  MailChoices { reminders: false, requests: false, results: false, hour: @hour }
}
