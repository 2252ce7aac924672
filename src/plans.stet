// A household's own page: where it would go, and whom it would take in.
import server/backend { User }
import ./households { Profile, profile }
import ./state { State, Viewer, viewer }

// A warden can read any household's plan, and `may_speak` says whether they can act for it too.
pub data Plan { profile: Profile, may_speak: Bool }

export query mine(user: User, db: State) -> Plan? {
  if db.has_household(viewer(user)) { plan(db, viewer(user), user.id) } else { none }
}

export query of(user: User, db: State, id: Text) -> Plan { plan(db, viewer(user), id) }

fn plan(db: State, asker: Viewer, id: Str) -> Plan {
  household = db.household(asker, id)
  Plan { profile: profile(db, asker, id), may_speak: asker.speaks_for(id, household) }
}
