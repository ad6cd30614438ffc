// These tests break each rule in `State.rules` on purpose. The mutations never do, so nothing else
// would notice if a rule were weakened.
import server/private_rows { Private }
import server/saved_state
import ../share/details { Details }
import ../share/mail_choices { at_first, MailChoices }
import ../share/terms { MonthTerms, Terms }
import ./calendar { date, march }
import ./state { Pass }

const plain_terms = Terms { stake: "", currency: :usd, zone: "UTC" }

fn couple_of(host_id: Str, guest_id: Str) -> Couple {
  Couple { host_id, guest_id, started: march(2), terms: plain_terms }
}

// It's made at the start of that day in March, and lasts for a week.
fn invitation_by(host_id: Str, day: Int = 10) -> Private<Invitation> {
  expires = march(day + 7).start_of_day()
  Private(host_id, Invitation { code: host_id, terms: plain_terms, expires })
}

const report = Report { made: Moment.epoch() }

fn shoes(buyer_id: Str, day: Int, stage: Status = :listed) -> Purchase {
  Purchase {
    buyer_id,
    day: march(day),
    details: Details { item: "Shoes", price: none },
    status: stage,
  }
}

fn pass_for(holder_id: Str) -> Pass { Pass { holder_id } }

const anns_mail = Subscription {
  choices: MailChoices { ..at_first, results: false },
  stop_code: "a",
}

const anns_checks = DailyCheck {
  reminder: march(9),
  month_result: YearMonth { year: 2027, month: 2 },
}

const told_bo = RequestMail { to_id: "bo", times_asked: 1, due: none, told_on: march(9) }

// Ann and Bo began on March 2. Both have reported the 3rd, and only Ann the 4th and 6th. She
// bought something on the 3rd and 6th. Bo has excused one of those, and holds its pass. Cy and Gus
// have each made an invitation on the 10th.
fn sample_state() -> State {
  var sample = State {}
  sample.couples.insert("us", couple_of("ann", "bo"))
  for id in ["cy", "gus"] { sample.invitations.insert(id, invitation_by(id)) }
  for (day, id) in [(3, "ann"), (3, "bo"), (4, "ann"), (6, "ann")] {
    sample.reports.insert(("us", march(day), id), report)
  }

  sample.put_purchase("us", "counted", shoes("ann", 3))
  sample.put_purchase("us", "slip", shoes("ann", 6))
  sample.put_purchase("us", "asked", shoes("ann", 6, :asked))
  sample.put_purchase("us", "declined", shoes("ann", 6, :declined))
  withdrawn = shoes("ann", 6, :withdrawn)
  sample.put_purchase("us", "withdrawn", withdrawn)
  sample.put_purchase("us", "given up", Purchase { ..withdrawn, declined_earlier: true })
  sample.put_purchase("us", "granted", shoes("ann", 6, :granted))
  sample.passes.insert(("us", "granted"), pass_for("bo"))

  // Ann has earned two passes on the 3rd, and has spent one of them.
  for id in ["in hand", "used"] { sample.put_purchase("us", id, shoes("bo", 3, :granted)) }
  sample.passes.insert(("us", "in hand"), pass_for("ann"))
  sample.passes.insert(("us", "used"), Pass { ..pass_for("ann"), spent_on: "passed" })
  sample.put_purchase("us", "passed", shoes("ann", 6, :passed("used")))
  sample.put_subscription("ann", anns_mail)
  sample.daily_checks.put("ann", anns_checks)
  sample.request_mail.put(("us", "asked"), told_bo)
  sample
}

// Whether the rules let this user make this edit.
fn is_allowed(
  user_id: Str,
  today: Date = march(10),
  make_edit: fn(edit State),
  before: State = sample_state(),
) -> Bool {
  var after = copy before, tx = saved_state.fake_tx(user_id, today.start_of_day())
  make_edit(edit after)
  saved_state.run_rules(before, after, edit tx)
  tx.broken_rule is none
}

test "nobody sets someone else's name" {
  user = each("ann", "bo")
  expect is_allowed(user, db => db.names.put("ann", "Ann")) == (user == "ann")
}

test "nobody invites in someone else's name" {
  user = each("di", "ed")
  expect is_allowed(user, db => db.invitations.put("di", invitation_by("di"))) == (user == "di")
}

test "an invitation is made for seven days, by someone who has no match" {
  (user, day) = (each("di", "ann"), each(9, 10, 11))
  expect is_allowed(user, db => db.invitations.put(user, invitation_by(user, day)))
    == (user == "di" and day == 10)
  expect not is_allowed("di", db => db.invitations.put("di", invitation_by("ed")))
}

test "only its host cancels an invitation" {
  user = each("cy", "di", "ann")
  expect is_allowed(user, db => db.invitations.remove("cy")) == (user == "cy")
  expect not is_allowed("di", db => {
    begin_match(edit db, new_couple("cy", "di"))
    db.invitations.remove("gus")
  })
}

fn new_couple(host_id: Str, guest_id: Str, day: Int = 10) -> Couple {
  Couple { ..couple_of(host_id, guest_id), started: march(day) }
}

fn begin_match(edit db: State, couple: Couple) {
  db.invitations.remove(couple.host_id)
  db.couples.insert("new", couple)
}

test "a match begins when its guest uses up its host's invitation" {
  (user, host, is_used_up) = (each("di", "cy", "ed"), each("cy", "flo"), each(true, false))
  allowed = is_allowed(user, db => {
    db.couples.insert("new", new_couple(host, "di"))
    if is_used_up { db.invitations.remove(host) }
  })

  expect allowed == (user == "di" and host == "cy" and is_used_up)
}

test "a match doesn't begin from an invitation that has expired" {
  day = each(16, 17)
  expect is_allowed("di", march(day), db => begin_match(edit db, new_couple("cy", "di", day)))
    == (day == 16)
}

test "a match begins on the day that it's accepted" {
  day = each(9, 10, 11)
  expect is_allowed("di", db => begin_match(edit db, new_couple("cy", "di", day))) == (day == 10)
}

test "a match begins on the terms that its host offered" {
  other_terms = each(
    Terms { ..plain_terms, stake: "The car" },
    Terms { ..plain_terms, currency: :jpy },
    Terms { ..plain_terms, zone: "Europe/Berlin" },
  )

  changed = Couple { ..new_couple("cy", "di"), terms: other_terms }
  expect not is_allowed("di", db => begin_match(edit db, changed))
}

test "a match doesn't begin with other terms for one of its months" {
  var rigged = new_couple("cy", "di")
  rigged.earlier_terms.push(MonthTerms { stake: "The car", currency: :usd })
  expect not is_allowed("di", db => begin_match(edit db, rigged))
}

test "a guest's own invitation ends when they accept another" {
  is_removed = each(true, false)
  allowed = is_allowed("gus", db => {
    begin_match(edit db, new_couple("cy", "gus"))
    if is_removed { db.invitations.remove("gus") }
  })

  expect allowed == is_removed
}

// Ann and Bo's match, once this user has given it these terms and left a true record of that.
fn on_terms(terms: Terms, by_id: Str = "ann", day: Date = march(10)) -> Couple {
  made = day.start_of_day()
  var changes = LatestChanges {}
  if terms.stake != "" { changes.stake = SavedTermChange { by_id, made, was: "" } }
  if terms.currency != :usd {
    changes.currency = SavedTermChange { by_id, made, was: :usd }
  }

  if terms.zone != "UTC" { changes.zone = SavedTermChange { by_id, made, was: "UTC" } }
  var couple = Couple { ..couple_of("ann", "bo"), terms, changes }
  if terms.stake != "" {
    couple.stake_records[day.month - 3] = SavedStakeChange { began_with: "", by_id, day }
  }

  couple
}

test "a month's record keeps the stake that it began with, and names who last changed it" {
  var before = sample_state()
  before.couples.put("us", on_terms(Terms { ..plain_terms, stake: "Tea" }, "bo", march(5)))
  var edited = on_terms(Terms { ..plain_terms, stake: "The car" })
  edited.changes.stake = SavedTermChange {
    by_id: "ann",
    made: march(10).start_of_day(),
    was: "Tea",
  }

  expect is_allowed("ann", db => db.couples.put("us", edited), before: before)

  true_record = SavedStakeChange { began_with: "", by_id: "ann", day: march(10) }
  match each("wiped", "beginning", "name", "date", "April's") {
    "wiped" => edited.stake_records = Map()
    "beginning" => edited.stake_records[0] = SavedStakeChange { ..true_record, began_with: "Tea" }
    "name" => edited.stake_records[0] = SavedStakeChange { ..true_record, by_id: "bo" }
    "date" => edited.stake_records[0] = SavedStakeChange { ..true_record, day: march(5) }
    else => edited.stake_records[1] = true_record
  }

  expect not is_allowed("ann", db => db.couples.put("us", edited), before: before)
}

test "nobody makes up a record of a month's stake, as a match begins or later" {
  record = SavedStakeChange { began_with: "The car", by_id: "bo", day: march(10) }
  var beginning = new_couple("cy", "di"), running = couple_of("ann", "bo")
  beginning.stake_records[0] = record
  running.stake_records[0] = record
  expect not is_allowed("di", db => begin_match(edit db, beginning))
  expect not is_allowed("ann", db => db.couples.put("us", running))
}

test "a term changes only with a true record, and a record only with its term" {
  terms = each(
    Terms { ..plain_terms, stake: "The car" },
    Terms { ..plain_terms, currency: :jpy },
    Terms { ..plain_terms, zone: "Europe/Berlin" },
  )

  expect is_allowed("ann", db => db.couples.put("us", on_terms(terms)))
  untrue = each(
    on_terms(terms, by_id: "bo"),
    on_terms(terms, day: march(3)),
    Couple { ..couple_of("ann", "bo"), terms },
    Couple { ..on_terms(terms), terms: plain_terms },
  )

  expect not is_allowed("ann", db => db.couples.put("us", untrue))
}

test "only a match's partners can change its terms or end it" {
  user = each("ann", "bo", "cy")
  edited = on_terms(Terms { ..plain_terms, stake: "Tea" }, user)
  expect is_allowed(user, db => db.couples.put("us", edited)) == (user != "cy")
  expect is_allowed(user, db => end_match(edit db)) == (user != "cy")
}

fn end_match(edit db: State, but_keep: Str = "") {
  if but_keep != "couple" { db.couples.remove("us") }
  if but_keep != "reports" { _ = db.reports.remove_range(:under("us")) }
  if but_keep != "purchases" { _ = db.purchases.remove_range(:under("us")) }
  if but_keep != "passes" { _ = db.passes.remove_range(:under("us")) }
  if but_keep != "mail" { _ = db.request_mail.remove_range(:under("us")) }
}

test "a match is deleted whole, or not at all" {
  kept = each("couple", "reports", "purchases", "passes", "mail")
  expect not is_allowed("ann", db => end_match(edit db, but_keep: kept))
}

test "a match's partners and first day never change" {
  expect not is_allowed("ann", db => db.couples.put("us", couple_of("ann", "cy")))
  backdated = Couple { ..couple_of("ann", "bo"), started: march(1) }
  expect not is_allowed("ann", db => db.couples.put("us", backdated))
}

test "a new time zone doesn't change the date" {
  zone = each("Europe/Berlin", "America/Chicago")
  moved = on_terms(Terms { ..plain_terms, zone })
  expect is_allowed("ann", db => db.couples.put("us", moved)) == (zone == "Europe/Berlin")
}

test "the time zone stays while last month is open" {
  (day, zone) = (each(1, 3, 4), each("UTC", "Europe/Berlin"))
  today = date("2027-04-0{day}")
  var edited = on_terms(Terms { ..plain_terms, stake: "Tea", zone }, day: today)
  edited.earlier_terms.push(MonthTerms.of(plain_terms))
  expect is_allowed("ann", today, db => db.couples.put("us", edited)) == (zone == "UTC" or day == 4)
}

test "a month keeps its stake and currency just when it has ended" {
  terms = each(Terms { ..plain_terms, stake: "Tea" }, Terms { ..plain_terms, currency: :jpy })
  today = each(march(31), date("2027-04-01"), date("2027-05-01"))
  marchs: Terms? = each(none, some(plain_terms), some(terms))
  var edited = on_terms(terms, day: today)
  if marchs is some(kept) { edited.earlier_terms.push(MonthTerms.of(kept)) }

  // By May, April would have to keep its terms too.
  expect is_allowed("ann", today, db => db.couples.put("us", edited))
    == if today.month == 3 { marchs is none } else { today.month == 4 and marchs == plain_terms }
}

test "only I report my day, and only in my own match" {
  (user, reporter) = (each("ann", "bo", "cy"), each("ann", "cy"))
  expect is_allowed(user, db => db.reports.put(("us", march(5), reporter), report))
    == (user == "ann" and reporter == "ann")
}

test "only an open day is reported" {
  day = each(1, 2, 10, 11)
  expect is_allowed("bo", db => db.reports.put(("us", march(day), "bo"), report)) == (day is 2 | 10)
  expect not is_allowed(
    "bo",
    date("2027-04-04"),
    db => db.reports.put(("us", march(5), "bo"), report),
  )
}

test "a day that counts stays counted" {
  day = each(3, 4)
  expect is_allowed("ann", db => db.reports.remove(("us", march(day), "ann"))) == (day == 4)
}

test "a purchase always has its day's report" {
  expect not is_allowed("ann", db => db.reports.remove(("us", march(6), "ann")))
  expect not is_allowed("ann", db => db.put_purchase("us", "new", shoes("ann", 5)))
}

test "only I list or correct my purchases, and only while their month is open" {
  (user, today, id) =
    (each("ann", "bo", "cy"), each(march(10), date("2027-04-04")), each("new", "counted"))
  hat = Purchase { ..shoes("ann", 3), details: Details { item: "Hat", price: 5 } }
  expect is_allowed(user, today, db => db.put_purchase("us", id, hat))
    == (user == "ann" and today == march(10))
}

// Moves one of Ann's purchases to a day in March, and counts the move.
fn force_move(edit db: State, id: Str, day: Int, times_moved: Int = 1) {
  was = db.purchases.get(("us", id))?.read(private_rows.read_as("us")) else panic("it's listed")
  db.put_purchase("us", id, Purchase { ..was, day: march(day), times_moved })
}

test "only I move my purchase, and only if I could correct it" {
  user = each("ann", "bo", "cy")
  id = each("slip", "withdrawn", "asked", "declined", "given up", "granted", "passed")
  expect is_allowed(user, db => force_move(edit db, id, 3))
    == (user == "ann" and id is "slip" | "withdrawn")
}

test "a purchase moves only to an open day, which it reports" {
  (day, is_reported) = (each(1, 2, 10, 11), each(true, false))
  allowed = is_allowed("ann", db => {
    force_move(edit db, "slip", day)
    if is_reported { db.reports.put(("us", march(day), "ann"), report) }
  })

  expect allowed == (day is 2 | 10 and is_reported)
}

test "a purchase moves neither out of a month that has closed nor into one" {
  (today, april_1) = (date(each("2027-04-03", "2027-04-04")), date("2027-04-01"))
  (from, to) = each((march(4), april_1), (april_1, march(4)))
  var before = sample_state()
  before.reports.put(("us", april_1, "ann"), report)
  before.put_purchase("us", "late", Purchase { ..shoes("ann", 4), day: from })
  moved = Purchase { ..shoes("ann", 4), day: to, times_moved: 1 }
  expect is_allowed("ann", today, db => db.put_purchase("us", "late", moved), before: before)
    == (today.day == 3)
}

test "each move is counted once, and nothing else is" {
  (day, times) = (each(4, 6), each(0, 1, 2))
  expect is_allowed("ann", db => force_move(edit db, "slip", day, times))
    == (times == Int(day == 4))
}

test "a move changes neither a purchase's buyer nor how it stands" {
  other = each(shoes("bo", 4), shoes("ann", 4, :listed), shoes("ann", 4, :asked))
  moved = Purchase { ..other, times_moved: 1 }
  expect not is_allowed("ann", db => db.put_purchase("us", "withdrawn", moved))
}

test "a purchase on a day that counts never moves to another day, buyer or couple" {
  expect not is_allowed("ann", db => force_move(edit db, "counted", 4))
  expect not is_allowed("ann", db => db.put_purchase("us", "counted", shoes("ann", 4)))
  expect not is_allowed("ann", db => db.put_purchase("us", "counted", shoes("bo", 3)))
  expect not is_allowed(
    "ann",
    db => db.purchases.put(("us", "counted"), Private("them", shoes("ann", 3))),
  )
}

test "only its buyer takes a purchase back, and only before it counts or is asked about" {
  (user, id) = (each("ann", "bo"), each("slip", "counted", "asked", "declined", "granted"))
  expect is_allowed(user, db => db.purchases.remove(("us", id))) == (user == "ann" and id == "slip")
}

test "only the buyer asks or withdraws, and only their partner declines" {
  user = each("ann", "bo", "cy")
  expect is_allowed(user, db => db.put_purchase("us", "slip", shoes("ann", 6, :asked)))
    == (user == "ann")
  expect is_allowed(user, db => db.put_purchase("us", "asked", shoes("ann", 6, :withdrawn)))
    == (user == "ann")
  expect is_allowed(user, db => db.put_purchase("us", "asked", shoes("ann", 6, :declined)))
    == (user == "bo")
}

test "a request isn't reworded while it waits, or as it's answered" {
  hat = Details { item: "Hat", price: 5 }
  (user, stage) = (each("ann", "bo"), each(Status.asked, Status.declined))
  reworded = Purchase { ..shoes("ann", 6, stage), details: hat }
  expect not is_allowed(user, db => db.put_purchase("us", "asked", reworded))
}

test "a purchase isn't corrected once it has been declined" {
  (id, was) = each(
    ("withdrawn", shoes("ann", 6, :withdrawn)),
    ("declined", shoes("ann", 6, :declined)),
    ("given up", Purchase { ..shoes("ann", 6, :withdrawn), declined_earlier: true }),
  )

  gum = Purchase { ..was, details: Details { item: "Gum", price: 1 } }
  expect is_allowed("ann", db => db.put_purchase("us", id, gum)) == (id == "withdrawn")
}

test "asking again neither forgets a decline nor makes one up" {
  (id, declined_earlier) = (each("withdrawn", "declined", "given up"), each(true, false))
  asked = Purchase { ..shoes("ann", 6, :asked), declined_earlier }
  expect is_allowed("ann", db => db.put_purchase("us", id, asked))
    == (declined_earlier == (id != "withdrawn"))
}

test "only a partner who was asked can grant, and that earns them a pass" {
  (user, holder) = (each("ann", "bo", "cy"), each("ann", "bo", "nobody"))
  id = each("asked", "slip", "declined", "new")
  allowed = is_allowed(user, db => {
    db.put_purchase("us", id, shoes("ann", 6, :granted))
    if holder != "nobody" { db.passes.put(("us", id), pass_for(holder)) }
  })

  expect allowed == (user == "bo" and holder == "bo" and id == "asked")
}

test "a pass isn't made up, handed over or thrown away" {
  (user, id) = (each("ann", "bo"), each("asked", "granted", "new"))
  expect not is_allowed(user, db => db.passes.put(("us", id), pass_for("ann")))
  expect not is_allowed(user, db => db.passes.put(("us", "asked"), pass_for("bo")))
  expect not is_allowed(user, db => db.passes.remove(("us", "granted")))
}

test "an excused purchase stays excused" {
  (user, stage) = (each("ann", "bo"), each(Status.listed, Status.asked, Status.declined))
  expect not is_allowed(user, db => db.put_purchase("us", "granted", shoes("ann", 6, stage)))
}

fn force_spend(edit db: State, pass_id: Str, purchase_id: Str) {
  db.put_purchase("us", purchase_id, shoes("ann", 6, :passed(pass_id)))
  _ = db.passes.update(("us", pass_id), pass => { pass.spent_on = purchase_id })
}

test "I excuse my own purchase only with my own unspent pass" {
  (user, pass_id) = (each("ann", "bo"), each("in hand", "used", "granted", "made up"))
  id = each("slip", "asked", "declined")
  expect is_allowed(user, db => force_spend(edit db, pass_id, id))
    == (user == "ann" and pass_id == "in hand")
}

test "a pass and the purchase that it excuses change together" {
  expect not is_allowed(
    "ann",
    db => db.put_purchase("us", "slip", shoes("ann", 6, :passed("in hand"))),
  )
  burned = Pass { ..pass_for("ann"), spent_on: each("slip", "passed") }
  expect not is_allowed("ann", db => db.passes.put(("us", "in hand"), burned))
}

test "a pass is used once, on a purchase that isn't excused yet" {
  expect not is_allowed("ann", db => {
    force_spend(edit db, "in hand", "slip")
    force_spend(edit db, "in hand", "declined")
  })

  expect not is_allowed("ann", db => db.passes.put(("us", "used"), pass_for("ann")))
  id = each("granted", "passed")
  expect not is_allowed("ann", db => force_spend(edit db, "in hand", id))
}

test "spending a pass earns my partner nothing" {
  expect not is_allowed(each("ann", "bo"), db => {
    force_spend(edit db, "in hand", "asked")
    db.passes.put(("us", "asked"), pass_for("bo"))
  })
}

// ## Mail

test "only I choose my mail" {
  user = each("ann", "bo", "")
  wanted = each(at_first, MailChoices { ..anns_mail.choices, hour: 8 })
  expect is_allowed(user, db => db.put_subscription("ann", Subscription {
    ..anns_mail,
    choices: wanted,
  })) == (user == "ann")

  expect is_allowed(user, db => db.put_subscription("bo", Subscription {
    choices: wanted,
    stop_code: "b",
  })) == (user == "bo")
}

test "anyone else can only turn all of my mail off" {
  (reminders, requests, results, hour) =
    (each(false, true), each(false, true), each(false, true), each(8, 20))
  choices = MailChoices { reminders, requests, results, hour }
  if choices == anns_mail.choices { return }
  expect is_allowed(each("bo", ""), db => db.put_subscription("ann", Subscription {
    ..anns_mail,
    choices,
  })) == (not (reminders or requests or results) and hour == 20)
}

test "the code in my old mail is never replaced or removed" {
  expect not is_allowed("ann", db => db.put_subscription("ann", Subscription {
    ..anns_mail,
    stop_code: "z",
  }))

  expect not is_allowed("ann", db => db.subscriptions.remove("ann"))
}

test "a date that was checked stays checked" {
  reminder = each(none, some(march(8)), some(march(9)), some(march(10)))
  expect is_allowed("", db => db.daily_checks.put("ann", DailyCheck { ..anns_checks, reminder }))
    == (reminder == march(9) or reminder == march(10))
  expect not is_allowed("ann", db => db.daily_checks.remove("ann"))
}

test "a month that was checked stays checked" {
  month = each(0, 1, 2, 3)
  month_result = Date.of(2027, month, 1)?.year_month()
  expect is_allowed("", db => db.daily_checks.put("ann", DailyCheck {
    ..anns_checks,
    month_result,
  })) == (month >= 2)
}

test "a request that was mailed stays mailed" {
  told_on = each(none, some(march(8)), some(march(9)), some(march(10)))
  expect is_allowed("", db => db.request_mail.put(("us", "asked"), RequestMail {
    ..told_bo,
    told_on,
  })) == (told_on == march(9) or told_on == march(10))

  expect not is_allowed("ann", db => db.request_mail.remove(("us", "asked")))
}

// ## What's true of all the rows

// Whether each row passes the invariants' tests, once this edit has got past the rules.
fn is_sound(make_edit: fn(edit State)) -> Bool {
  var db = sample_state()
  make_edit(edit db)
  db.passes.all().to_list().all(((key, pass)) => {
    reader = private_rows.read_as(key.0)
    pass_has_grant(db, reader, key, pass) and spent_pass_has_excuse(db, reader, key, pass)
  })
    and db.purchases.all()
      .to_list()
      .all(((key, stored)) => excuse_is_backed(db, private_rows.read_as(key.0), key, stored))
}

test "saved passes and excuses that don't agree are noticed" {
  expect is_sound(_ => {})
  expect not is_sound(db => db.passes.put(("us", each("asked", "made up")), pass_for("bo")))
  expect not is_sound(db => db.passes.put(("us", "granted"), pass_for(each("ann", "cy"))))
  expect not is_sound(db => db.passes.remove(("us", each("granted", "used"))))
}

test "a saved pass that's spent on the wrong thing, or on nothing, is noticed" {
  burned = Pass { holder_id: "ann", spent_on: each("slip", "passed", "made up") }
  expect not is_sound(db => db.passes.put(("us", "in hand"), burned))
  expect not is_sound(db => db.put_purchase("us", "slip", shoes("ann", 6, :passed("used"))))
  expect not is_sound(db => db.put_purchase("us", "passed", shoes("bo", 3, :passed("used"))))
}

test "a saved purchase that's a stranger's is noticed" {
  expect not is_sound(db => db.put_purchase("us", "slip", shoes("cy", 6)))
  expect not is_sound(db => db.put_purchase("them", "slip", shoes("ann", 6)))
}
