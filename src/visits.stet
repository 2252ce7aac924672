// The households without an account that wardens have to visit, in place of a mail.
import calls { Seen }
import server/backend { Staff, User }
import ./households { profile }
import ./state { BlockId, Details, State, Viewer, Visit }

// A household's latest news. A warden knows it by its time, and the number tells apart two that
// came at once.
pub data News { household_id: Text, number: Int, at: Moment }

fn News.new(id: Str, visit: Visit) -> News {
  News { household_id: id, number: visit.news_number, at: visit.news_at() }
}

pub data VisitRow {
  news: News,
  name: Text,
  block: BlockId,
  door: Text,
  phone: Text,
  since: Moment,
  has_warning: Bool,
}

export query list(warden: Staff, db: State) -> List<VisitRow> {
  claim if warden.role >= 1 { succeeds and is_true_list(db, result) }

  waiting(db, state.viewer(User.of_staff(warden)))
}

// Each household that has untold news is listed once. Those with news of an unsafe arrangement come
// first, and then the longest waiting.
spec fn is_true_list(db: State, rows: [VisitRow]) -> Bool {
  rows.all_distinct(row => row.news.household_id)
    and (every row in rows {
      db.saved_visit(row.news.household_id) is some(saved)
        and saved.since == row.since
        and saved.has_warning == row.has_warning
        and saved.news_number == row.news.number
        and db.time_of_news(row.news.household_id) == row.news.at
    })
    and (every id: Text {
      db.saved_visit(id) is none or rows.any(row => row.news.household_id == id)
    })
    and every i in 1..rows.size {
      if rows[i - 1].has_warning == rows[i].has_warning {
        rows[i - 1].since <= rows[i].since
      } else {
        rows[i - 1].has_warning
      }
    }
}

pub fn waiting(db: State, asker: Viewer) -> List<VisitRow> {
  claim if asker.is_warden { is_true_list(db, result) }

  rows = db.all_visits(asker).map(((id, visit)) => visit_row(db, asker, id, visit))
  rows.sorted_by(row => (not row.has_warning, row.since))
}

fn visit_row(db: State, asker: Viewer, id: Str, visit: Visit) -> VisitRow {
  household = profile(db, asker, id) catch _ { panic("a visit goes with its household") }
  Details { name, block, door, phone, .. } = household.details
  news = News(id, visit)
  VisitRow { news, name, block, door, phone, since: visit.since, has_warning: visit.has_warning }
}

export mutation mark_told(warden: Staff, edit db: State, seen: Seen<News>) {
  claim if succeeds {
    (old db).saved_visit(seen.value.household_id)?.news_number == seen.value.number
      and (old db).time_of_news(seen.value.household_id) == seen.value.at
  }

  claim if succeeds {
    every other: Text {
      db.saved_visit(other)
        == if other == seen.value.household_id { none } else { (old db).saved_visit(other) }
    }
  }

  (asker, id) = (state.viewer(User.of_staff(warden)), seen.value.household_id)
  seen.check_unchanged(
    News(id, db.visit(asker, id)),
    message: "There's been more news for this household. Tell them that too.",
  )

  db.mark_told(asker, id)
}
