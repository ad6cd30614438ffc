// What the header and the first screen show. These work for someone who has no match yet too.
import server/backend { Now, User }
import ./access
import ./account
import ./couples { Match }
import ./state { State }

pub data Header { name: Text, has_match: Bool }

export query header(user: User, db: State) -> Header {
  Header { name: account.name_of(db, user.id), has_match: access.has_match(db, user) }
}

pub data Overview { contest: Match }

export query overview(user: User, db: State, now: Now) -> Overview? {
  if not access.has_match(db, user) { return none }
  viewer = access.viewer(db, user, now)
  Overview { contest: couples.describe(db, viewer) }
}
