// What wardens see of the whole settlement.
import calls
import server/backend { Now, Staff, User }
import ./clusters { Clusters }
import ./households { Profile, profile }
import ./plans { ContactDetails, Entry }
import ./review { Cover }
import ./state { BlockId, Household, State, Viewer }
import ./visits { VisitRow }

// The most worrying is first.
pub type Standing = no_arrangement | waiting | partly_covered | unconfirmed | covered

pub data HouseholdRow {
  key id: Text,
  name: Text,
  block: BlockId,
  people: Int,
  safe: Int,
  surplus: Int,
  beds: Int,
  promised: Int,
  standing: Standing,
}

// The confirmed households of one block, added up.
pub data Tally { key block: BlockId, households: Int, people: Int, safe: Int, beds_free: Int }

// The start of a list, and the size of all of it.
pub data Excerpt<T> { first: List<T>, total: Int }

pub data Overview {
  tallies: List<Tally>,
  uncovered: Excerpt<HouseholdRow>,
  flagged: Excerpt<Entry>,
  newcomers: Excerpt<Profile>,
  to_visit: Excerpt<VisitRow>,
  with_surplus: List<HouseholdRow>,  // The largest is first.
}

const excerpt_size = 6

export query overview(warden: Staff, db: State, now: Now) -> Overview {
  claim if warden.role >= 1 { succeeds }
  claim if succeeds and warden.role >= 1 { result.uncovered.total == db.count_short_of_beds() }
  claim if succeeds and warden.role >= 1 { is_true_summary_of_flags(db, now, result.flagged) }
  claim if succeeds and warden.role >= 1 { has_every_surplus(db, result.with_surplus) }

  asker = state.viewer(User.of_staff(warden))
  rows = household_rows(db, asker)
  confirmed = rows.filter(row => row.standing is not :unconfirmed)
  newcomers =
    rows.filter(row => row.standing is :unconfirmed).map(row => profile(db, asker, row.id))
  Overview {
    tallies: db.blocks.all().keys().map(block => tally(block, confirmed)),
    uncovered: neediest(rows),
    flagged: worst_flags(db, asker, now),
    newcomers: excerpt(newcomers),
    to_visit: excerpt(visits.waiting(db, asker)),
    with_surplus: rows.filter(row => row.surplus > 0).sorted_by(row => -row.surplus),
  }
}

fn neediest(rows: [HouseholdRow]) -> Excerpt<HouseholdRow> {
  claim result.total == rows.count(is_in_need)

  excerpt(rows.filter(is_in_need).sorted_by(row => (Int(row.standing), row.safe - row.people)))
}

fn is_in_need(row: HouseholdRow) -> Bool { row.standing is not (:unconfirmed | :covered) }

fn worst_flags(db: State, asker: Viewer, now: Moment) -> Excerpt<Entry> {
  claim if asker.is_warden { is_true_summary_of_flags(db, now, result) }

  flagged = entries(db, asker, now).filter(entry => not entry.concerns.is_empty())
  excerpt(flagged.sorted_by(entry => (Int(entry.concerns[0]), entry.changed_at)))
}

// Every flag is counted, and a milder one never takes an unsafe arrangement's place in the list.
spec fn is_true_summary_of_flags(db: State, now: Moment, shown: Excerpt<Entry>) -> Bool {
  shown.total == db.count_needing_another_look(now)
    and shown.first.size == min(6, shown.total)
    and (every entry in shown.first { plans.is_true_entry(db, now, entry) })
    and every key: Text {
      if db.is_unsafe(key) {
        shown.first.any(it => it.terms.id == key)
          or (shown.first.size == 6 and shown.first.all(it => it.concerns.has(:same_cluster)))
      }
    }
}

// Just those households are listed that have more safe beds than people.
spec fn has_every_surplus(db: State, rows: [HouseholdRow]) -> Bool {
  (every row in rows { is_true_row(db, row) and row.surplus > 0 }) and every id: Text {
    if db.saved_household(id) is some(saved) and db.safe_beds_of(id) > saved.people {
      rows.any(row => row.id == id)
    }
  }
}

export query all_households(warden: Staff, db: State) -> List<HouseholdRow> {
  claim if warden.role >= 1 { succeeds and is_true_list(db, result) }

  household_rows(db, state.viewer(User.of_staff(warden)))
}

export query all_arrangements(warden: Staff, db: State, now: Now) -> List<Entry> {
  claim succeeds and every entry in result { plans.is_true_entry(db, now, entry) }
  claim succeeds and if warden.role >= 1 { has_every_open_arrangement(db, result) }

  entries(db, state.viewer(User.of_staff(warden)), now)
}

// A household that a fire could reach, and the hosts with whom it has safe beds.
pub data Evacuee { household: HouseholdRow, contact: ContactDetails, hosts: List<Entry> }

// Lists the whole of this block's cluster. That includes households that haven't been confirmed,
// since someone may well be living there.
export query roll_call(warden: Staff, db: State, now: Now, block: BlockId) -> List<Evacuee> {
  claim if warden.role >= 1 { succeeds == db.blocks.has(block) }
  claim if succeeds and warden.role >= 1 {
    is_whole_cluster(db, block, result.map(line => line.household))
  }

  claim if succeeds and warden.role >= 1 {
    every line in result { is_true_line(db, now, line) }
  }

  // The harm: nobody is sent to a home that this same fire could reach.
  claim if succeeds and warden.role >= 1 {
    every line in result {
      every entry in line.hosts {
        entry.terms.host is some(host) and not db.is_connected(block, host.block)
      }
    }
  }

  if not db.blocks.has(block) { fail calls.not_found("That block is no longer on the map.") }
  (asker, clusters) = (state.viewer(User.of_staff(warden)), db.clusters())
  at_risk = households_at_risk(db, asker, clusters, block)
  roll = at_risk.map(row => evacuee(db, asker, clusters, now, row))
  prove roll.map(line => line.household) == at_risk
  roll
}

fn households_at_risk(
  db: State,
  asker: Viewer,
  clusters: Clusters,
  block: BlockId,
) -> List<HouseholdRow> {
  proved require db.has_clusters(clusters)
  claim if asker.is_warden { succeeds and is_whole_cluster(db, block, result) }

  at_risk = household_rows(db, asker).filter(row => clusters.are_together(row.block, block))
  at_risk.sorted_by(row => row.name.lower_ascii())
}

fn evacuee(
  db: State,
  asker: Viewer,
  clusters: Clusters,
  now: Moment,
  household: HouseholdRow,
) -> Evacuee {
  proved require db.has_clusters(clusters)
  claim result.household == household
  claim if asker.is_warden { is_true_line(db, now, result) }

  all = db.stays_of(asker, household.id)
  prove every it in all {
    (review.safe_beds(it, clusters) > 0) == is_safe_stay(db, household.id, it.id)
  }

  stays = all.filter(it => review.safe_beds(it, clusters) > 0)
  contact = db.contact(asker, household.id) else panic("a warden may see them")
  Evacuee {
    household,
    contact: ContactDetails.of(contact),
    hosts: stays.map(it => Entry(db, asker, clusters, now, it, :roll_call)),
  }
}

// Each household that a fire in this block could reach is listed once, and no other is.
spec fn is_whole_cluster(db: State, block: BlockId, rows: [HouseholdRow]) -> Bool {
  rows.all_distinct(row => row.id)
    and (every row in rows { is_true_row(db, row) and db.is_connected(row.block, block) })
    and every id: Text {
      if db.saved_household(id) is some(saved) and db.is_connected(saved.block, block) {
        rows.any(row => row.id == id)
      }
    }
}

// A household is sent to just those hosts with whom it has safe beds.
spec fn is_true_line(db: State, now: Moment, line: Evacuee) -> Bool {
  (every entry in line.hosts {
    plans.is_true_entry(db, now, entry) and is_safe_stay(db, line.household.id, entry.terms.id)
  })
    and every key: Text {
      if is_safe_stay(db, line.household.id, key) { line.hosts.any(it => it.terms.id == key) }
    }
}

spec fn is_safe_stay(db: State, guest_id: Str, key: Str) -> Bool {
  db.saved_arrangement(key) is some(saved) and saved.guest_id == guest_id and db.is_safe(saved)
}

fn excerpt<T: Copy + Owned>(items: [T]) -> Excerpt<T> {
  Excerpt { first: copy items[..min(excerpt_size, items.size)], total: items.size }
}

fn tally(block: BlockId, rows: [HouseholdRow]) -> Tally {
  here = rows.filter(row => row.block == block)
  Tally {
    block,
    households: here.size,
    people: here.sum(row => row.people),
    safe: here.sum(row => row.safe),
    beds_free: here.sum(row => row.beds - row.promised),
  }
}

spec fn has_every_open_arrangement(db: State, shown: [Entry]) -> Bool {
  every key: Text {
    if db.saved_arrangement(key)?.status is some(:asked | :accepted) {
      shown.any(it => it.terms.id == key)
    }
  }
}

fn entries(db: State, asker: Viewer, now: Moment) -> List<Entry> {
  claim every entry in result { plans.is_true_entry(db, now, entry) }
  claim if asker.is_warden { has_every_open_arrangement(db, result) }
  claim if asker.is_warden {
    result.count(it => not it.concerns.is_empty()) == db.count_needing_another_look(now)
  }

  clusters = db.clusters()
  all = db.all_pairings(asker)
  prove every it in all {
    (db.saved_arrangement(it.id) is some(saved) and db.needs_another_look(saved, now))
      == (review.is_current(it, now) and not review.concerns(it, clusters, now).is_empty())
  }

  current = all.filter(it => review.is_current(it, now))
  current.map(it => Entry(db, asker, clusters, now, it, :wardens_table))
}

// Every household has one row.
spec fn is_true_list(db: State, rows: [HouseholdRow]) -> Bool {
  rows.all_distinct(row => row.id)
    and (every row in rows { is_true_row(db, row) })
    and every id: Text {
      db.saved_household(id) is none or rows.any(row => row.id == id)
    }
}

// A confirmed household is "Covered" just when each of its people has a safe bed.
spec fn is_true_row(db: State, row: HouseholdRow) -> Bool {
  db.saved_household(row.id) is some(saved)
    and (row.name, row.block, row.people) == (saved.name, saved.block, saved.people)
    and row.safe == min(saved.people, db.safe_beds_of(row.id))
    and row.surplus == max(0, db.safe_beds_of(row.id) - saved.people)
    and (row.standing is :unconfirmed) != saved.is_confirmed
    and (row.standing is :covered)
      == (saved.is_confirmed and db.safe_beds_of(row.id) >= saved.people)
}

fn household_rows(db: State, asker: Viewer) -> List<HouseholdRow> {
  claim if asker.is_warden { succeeds and is_true_list(db, result) }
  claim if asker.is_warden {
    succeeds and result.count(is_in_need) == db.count_short_of_beds()
  }

  clusters = db.clusters()
  db.household_ids(asker).map(id => household_row(db, asker, clusters, id))
}

fn household_row(db: State, asker: Viewer, clusters: Clusters, id: Str) -> HouseholdRow {
  proved require db.has_clusters(clusters)
  claim if asker.is_warden and db.saved_household(id) is not none {
    succeeds and result.id == id and is_true_row(db, result)
  }

  Household { name, block, people, beds, is_confirmed, .. } = db.household(asker, id)
  (cover, promised) = (db.cover(asker, id, clusters), db.beds_promised_by(asker, id))
  standing = if is_confirmed { standing_of(cover) } else { :unconfirmed }
  HouseholdRow {
    id,
    name,
    block,
    people,
    safe: cover.safe,
    surplus: cover.surplus,
    beds,
    promised,
    standing,
  }
}

fn standing_of(cover: Cover) -> Standing {
  if cover.asked == 0 and cover.without == 0 { return :covered }
  if cover.safe > 0 { return :partly_covered }
  if cover.asked > 0 { :waiting } else { :no_arrangement }
}
