// The households without an account that wardens have to visit, in place of a mail.
import calls { Seen }
import server/backend { Staff, User }
import ./households { profile }
import ./state { BlockId, Details, State, Viewer, Visit }

// The latest news that a warden was shown for a household.
pub data News { household_id: Text, number: Int }

pub data VisitRow {
  news: News,
  name: Text,
  block: BlockId,
  door: Text,
  phone: Text,
  since: Moment,
  has_warning: Bool,
}

export query list(warden: Staff, db: State) -> List<VisitRow> {
  waiting(db, state.viewer(User.of_staff(warden)))
}

// Those with news of an unsafe arrangement come first, and then the longest waiting.
pub fn waiting(db: State, asker: Viewer) -> List<VisitRow> {
  rows = db.all_visits(asker).map(((id, visit)) => visit_row(db, asker, id, visit))
  rows.sorted_by(row => (not row.has_warning, row.since))
}

fn visit_row(db: State, asker: Viewer, id: Str, visit: Visit) -> VisitRow {
  household = profile(db, asker, id) catch _ { panic("a visit goes with its household") }
  Details { name, block, door, phone, .. } = household.details
  news = News { household_id: id, number: visit.news_number }
  VisitRow { news, name, block, door, phone, since: visit.since, has_warning: visit.has_warning }
}

export mutation mark_told(warden: Staff, edit db: State, seen: Seen<News>) {
  (asker, id) = (state.viewer(User.of_staff(warden)), seen.value.household_id)
  seen.check_unchanged(
    News { household_id: id, number: db.visit(asker, id).news_number },
    message: "There's been more news for this household. Tell them that too.",
  )

  db.mark_told(asker, id)
}
