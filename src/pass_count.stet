// Proves that the passes in hand are the requests that a partner has granted, less the passes that
// they've spent. None of this runs.
import server/private_rows
import ./meaning
import ./rules
import ./state { MatchKey, State }

pub spec fn passes_have_grants(db: State) -> Bool {
  every key: MatchKey {
    if db.passes.row(key) is some(pass) {
      rules.pass_has_grant(db, private_rows.read_as(key.0), key, pass)
    }
  }
}

pub spec fn spent_passes_have_excuses(db: State) -> Bool {
  every key: MatchKey {
    if db.passes.row(key) is some(pass) {
      rules.spent_pass_has_excuse(db, private_rows.read_as(key.0), key, pass)
    }
  }
}

pub spec fn excuses_are_backed(db: State) -> Bool {
  every key: MatchKey {
    if db.purchases.row(key) is some(stored) {
      rules.excuse_is_backed(db, private_rows.read_as(key.0), key, stored)
    }
  }
}

// `State.invariants` proves that this is always so.
pub spec fn is_valid(db: State) -> Bool {
  passes_have_grants(db) and spent_passes_have_excuses(db) and excuses_are_backed(db)
}

pub proof fn new_state_is_valid() { claim is_valid(State {}) }

// ## Counting

// The keys of the buyer's purchases that their partner has granted.
pub spec fn granted(db: State, match_id: Str, buyer_id: Str) -> [MatchKey] {
  db.purchases.contents()
    .filter(
      (key, stored) => key.0 == match_id
        and stored.read(private_rows.read_as(key.0)) is some(it)
        and it.buyer_id == buyer_id
        and it.status is :granted
    )
    .keys()
}

// The keys of the buyer's purchases that they've spent a pass on.
pub spec fn passed(db: State, match_id: Str, buyer_id: Str) -> [MatchKey] {
  db.purchases.contents()
    .filter(
      (key, stored) => key.0 == match_id
        and stored.read(private_rows.read_as(key.0)) is some(it)
        and it.buyer_id == buyer_id
        and it.status is :passed(_)
    )
    .keys()
}

// The keys of the passes that someone holds.
pub spec fn unspent(db: State, match_id: Str, holder_id: Str) -> [MatchKey] {
  db.passes.contents()
    .filter(
      (key, pass) => key.0 == match_id and pass.holder_id == holder_id and pass.spent_on is none
    )
    .keys()
}

// The passes that I hold are the requests that I've granted, less the passes that I've spent.
pub proof fn passes_add_up(db: State, match_id: Text, me: Text, partner: Text) {
  require is_valid(db),
    rules.is_partner(db, match_id, me),
    rules.is_partner(db, match_id, partner),
    me != partner
  claim unspent(db, match_id, me).size
    == granted(db, match_id, partner).size - passed(db, match_id, me).size

  each_grant_is_a_pass(db, match_id, me, partner)
  each_spent_pass_is_an_excuse(db, match_id, me)
}

// ## The proof

spec fn spent(db: State, match_id: Str, holder_id: Str) -> [MatchKey] {
  db.passes.contents()
    .filter(
      (key, pass) => key.0 == match_id and pass.holder_id == holder_id and pass.spent_on is not none
    )
    .keys()
}

spec fn excused_by(db: State, key: MatchKey) -> MatchKey {
  if db.passes.row(key)?.spent_on is some(id) { (key.0, id) } else { key }
}

spec fn pass_used_for(db: State, key: MatchKey) -> MatchKey {
  if meaning.purchase_in(db, key.0, key.1)?.status is some(:passed(id)) { (key.0, id) } else { key }
}

// Two lists whose items pair off are as long as each other.
proof fn same_size(
  a: [MatchKey],
  b: [MatchKey],
  to_b: fn(MatchKey) -> MatchKey,
  to_a: fn(MatchKey) -> MatchKey,
) {
  require a.all_distinct(key => key), b.all_distinct(key => key)
  require every key in a { b.has(to_b(key)) and to_a(to_b(key)) == key }
  require every key in b { a.has(to_a(key)) and to_b(to_a(key)) == key }
  claim a.size == b.size

  pigeonhole(a, to_b, b)
  pigeonhole(b, to_a, a)
}

proof fn each_grant_is_a_pass(db: State, match_id: Text, me: Text, partner: Text) {
  require is_valid(db),
    rules.is_partner(db, match_id, me),
    rules.is_partner(db, match_id, partner),
    me != partner
  claim granted(db, match_id, partner).size
    == unspent(db, match_id, me).size + spent(db, match_id, me).size

  same_size(
    granted(db, match_id, partner),
    unspent(db, match_id, me) + spent(db, match_id, me),
    key => key,
    key => key,
  )
}

proof fn each_spent_pass_is_an_excuse(db: State, match_id: Text, me: Text) {
  require is_valid(db)
  claim spent(db, match_id, me).size == passed(db, match_id, me).size

  same_size(
    spent(db, match_id, me),
    passed(db, match_id, me),
    key => excused_by(db, key),
    key => pass_used_for(db, key),
  )
}
