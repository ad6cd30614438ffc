// What the server saves. state_checks.stet has what every change to it has to pass.
import codec
import sha256
import time { Date, YearMonth }
import server/members
import server/private_rows { Private }
import server/saved_state
import server/store
import ../share/details { Details, Note }
import ../share/mail_choices { MailChoices }
import ../share/status { Status }
import ../share/terms { Currency, MonthTerms, Stake, Terms }
import ./calendar
import ./pass_count
import ./rules

part state_checks

// A form shows the message that follows each `where`.
pub type UserName = Text
  where not it.is_blank() and it.char_count() <= 40, "Enter a name of up to 40 characters."

// Whoever has the code can accept, and become the host's partner.
pub data Invitation { code: Text, terms: Terms, expires: Moment }

pub data InvitationIndexes { code_hash: store.Index<Text> }

pub InvitationIndexes is store.Indexes<Text, Private<Invitation>> {
  fn add_keys(edit self, _host_id: Text, stored: Private<Invitation>) {
    hash = hash_of(stored.read_for_index(@code_hash).code)
    @code_hash.add_unique(hash)
  }
}

// An index's keys aren't private, so an invitation or a subscription is found by its code's hash.
pub fn hash_of(code: Str) -> Text { codec.hex(sha256.sha256(code)) }

// Who changed a term, when, and what it was until then. It's kept until that term changes again.
// The page gets a ShownTermChange.
pub data SavedTermChange<T> { by_id: Text, made: Moment, was: T }

pub data LatestChanges {
  stake: SavedTermChange<Stake>? = none,
  currency: SavedTermChange<Currency>? = none,
  zone: SavedTermChange<Text>? = none,
}

// The stake that a month began with, and who last changed it in that month, on the match's date.
// It's kept for as long as the match, even if the stake is changed back. The page and the mail get
// a ShownStakeChange.
pub data SavedStakeChange { began_with: Stake, by_id: Text, day: Date }

// One match, as it's saved. If the same two people start another, that's a new row with a new id.
// The host made the invitation, and the guest accepted it. From then on they're equals.
pub data Couple {
  host_id: Text,
  guest_id: Text,
  started: Date,
  terms: Terms,

  // One for each month that had ended when the terms last changed, beginning with the match's
  // first. Later months have `terms`.
  earlier_terms: List<MonthTerms> = [],
  changes: LatestChanges = LatestChanges {},

  // By month number. A month that has none still has the stake that it began with.
  stake_records: Map<Int, SavedStakeChange> = Map(),
} where host_id != guest_id

pub fn Couple.includes(self, user_id: Str) -> Bool {
  // The rules and access.stet both call this, so only this claim would notice a slip in it.
  claim result == [@host_id, @guest_id].has(user_id)

  user_id == @host_id or user_id == @guest_id
}

pub fn Couple.partner_of(self, user_id: Str) -> Text {
  claim if @includes(user_id) { @includes(result) and result != user_id }

  if user_id == @host_id { @guest_id } else { @host_id }
}

pub fn Couple.today(self, now: Moment) -> Date {
  calendar.date_in(@terms.zone, now) else panic("only a known zone is saved")
}

// The match's first month is number 0.
pub fn Couple.number_of(self, month: YearMonth) -> Int { @started.year_month().months_until(month) }

pub fn Couple.terms_at(self, month_number: Int) -> MonthTerms {
  @earlier_terms.get(month_number) else MonthTerms.of(@terms)
}

pub fn Couple.terms_in(self, month: YearMonth) -> MonthTerms { @terms_at(@number_of(month)) }

// This is none if the month's stake is the one that it began with.
pub fn Couple.changed_stake_in(self, month: YearMonth) -> SavedStakeChange? {
  record = try @stake_records.get(@number_of(month))
  if record.began_with == @terms_in(month).stake { none } else { record }
}

pub data CoupleIndexes { partner: store.Index<Text> }

pub CoupleIndexes is store.Indexes<Text, Couple> {
  // These keys are unique, so nobody is in two matches.
  fn add_keys(edit self, _id: Text, couple: Couple) {
    @partner.add_unique(couple.host_id)
    @partner.add_unique(couple.guest_id)
  }
}

// The match's id, the day, and the id of the partner who reported it.
pub type ReportKey = (Text, Date, Text)

pub data Report { made: Moment }

pub data Purchase {
  buyer_id: Text,
  day: Date,
  details: Details,
  status: Status = :listed,
  plea: Note = "",
  reply: Note = "",
  declined_earlier: Bool = false,  // This is about the requests before its latest.
  times_moved: Int = 0,  // Its day alone wouldn't show that it had been moved there and back.
}

pub fn Purchase.has_been_declined(self) -> Bool { @status is :declined or @declined_earlier }

// The match's id, and then the row's own.
pub type MatchKey = (Text, Text)

pub data PurchaseIndexes { report: store.Index<ReportKey> }

pub PurchaseIndexes is store.Indexes<MatchKey, Private<Purchase>> {
  fn add_keys(edit self, key: MatchKey, stored: Private<Purchase>) {
    purchase = stored.read_for_index(@report)
    @report.add((key.0, purchase.day, purchase.buyer_id))
  }
}

// A pass has the id of the purchase that its holder excused, so no purchase can earn two.
// `spent_on` is the id of the purchase that they then used it for.
pub data Pass { holder_id: Text, spent_on: Text? = none }

// The key is the match's id and the holder's.
pub data PassIndexes { in_hand: store.Index<(Text, Text)> }

pub PassIndexes is store.Indexes<MatchKey, Pass> {
  fn add_keys(edit self, key: MatchKey, pass: Pass) {
    if pass.spent_on is none { @in_hand.add((key.0, pass.holder_id)) }
  }
}

// Whoever has the code can turn the switches off. It's in a link at the end of each mail.
pub data Subscription { choices: MailChoices, stop_code: Text }

pub data SubscriptionIndexes { code_hash: store.Index<Text> }

pub SubscriptionIndexes is store.Indexes<Text, Private<Subscription>> {
  fn add_keys(edit self, _user_id: Text, stored: Private<Subscription>) {
    hash = hash_of(stored.read_for_index(@code_hash).stop_code)
    @code_hash.add_unique(hash)
  }
}

// When to look next for mail that's due at someone's hour, and the last date and month that were
// checked.
pub data DailyCheck { due: Moment? = none, reminder: Date? = none, month_result: YearMonth? = none }

// Whether this is later than the last one that was dealt with, if there was any.
pub fn is_after<T: Ordered + Copy>(this: T, last: T?) -> Bool {
  if last is some(done) { this > done } else { true }
}

pub data DailyCheckIndexes { due: store.Due }

pub DailyCheckIndexes is store.Indexes<Text, DailyCheck> {
  fn add_keys(edit self, _user_id: Text, check: DailyCheck) { @due.add(check.due) }
}

// The mail about one purchase's requests. `due` is when the latest will have waited long enough,
// and `told_on` is the last date on which the partner was mailed about any.
pub data RequestMail { to_id: Text, times_asked: Int, due: Moment?, told_on: Date? }

pub data RequestMailIndexes { due: store.Due }

pub RequestMailIndexes is store.Indexes<MatchKey, RequestMail> {
  fn add_keys(edit self, _key: MatchKey, request: RequestMail) { @due.add(request.due) }
}

pub type State {
  pub names: store.Table<Text, UserName> = store.Table(),  // by user id

  // By the host's id, who also owns the row.
  pub invitations: store.Table<Text, Private<Invitation>, store.InMemory, InvitationIndexes> =
    store.Table(),

  // By the match's id.
  pub couples: store.Table<Text, Couple, store.InMemory, CoupleIndexes> = store.Table(),
  pub reports: store.Table<ReportKey, Report> = store.Table(),

  // Each row's owner is its couple.
  pub purchases: store.Table<MatchKey, Private<Purchase>, store.InMemory, PurchaseIndexes> =
    store.Table(),
  pub passes: store.Table<MatchKey, Pass, store.InMemory, PassIndexes> = store.Table(),

  // By user id, who also owns the row.
  pub subscriptions: store.Table<Text, Private<Subscription>, store.InMemory, SubscriptionIndexes> =
    store.Table(),

  // By user id. A row outlasts a match, so the next match can't repeat a reminder.
  pub daily_checks: store.Table<Text, DailyCheck, store.InMemory, DailyCheckIndexes> =
    store.Table(),

  // By the purchase's key.
  pub request_mail: store.Table<MatchKey, RequestMail, store.InMemory, RequestMailIndexes> =
    store.Table(),
}

pub State is store.Tables

pub fn State.put_purchase(edit self, match_id: Str, id: Str, take purchase: Purchase) {
  @purchases.put((match_id, id), Private(match_id, purchase))
}

pub fn State.put_subscription(edit self, user_id: Str, take subscription: Subscription) {
  @subscriptions.put(user_id, Private(user_id, subscription))
}

pub const database = saved_state.Database<State>.new()

// Users sign in with an email address that they've shown is theirs. Their session is in a cookie.
pub const store_options: saved_state.Options = saved_state.Options {
  members: members.Options { token_transport: :cookie, names: :confirmed_emails },
}
