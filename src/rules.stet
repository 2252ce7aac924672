// The rules in NOTES.md that are about saved data. They run after every change, and if one is
// broken, nothing is saved. Each `proved require` has `stet prove` show that no mutation breaks it.
// Those about a change to an arrangement are in arrangement_rules.stet.
part of state

pub State is saved_state.Stored {
  keeps_members = true
  keeps_jobs = true
  staff_role = Role.warden.rank()

  fn rules(before: State, after: State, edit tx: saved_state.Tx) {
    // A new table won't compile until it's listed here, as a reminder to give it rules.
    State {
      names: _,
      blocks: _,
      links: _,
      last_block_id: _,
      households: _,
      contacts: _,
      arrangements: _,
      promised: _,
      visits: _,
      last_news_number: _,
    } = after

    author = Viewer { id: tx.user_id, is_warden: roles.is_warden(tx.role) }
    check_names(before, after, author, edit tx)
    check_map(before, after, author, edit tx)
    check_households(before, after, author, edit tx)
    check_arrangements(before, after, author, edit tx)

    // One rule has to stay here. A function leaves its helpers' `proved require` lines for the
    // mutations to prove only if it has one of its own.
    none_dropped = after.visits.all_changes(before.visits, (id, was, became) => {
      earlier = was else return true
      visit = became else return author.is_warden or not after.households.has(id)
      visit.since == earlier.since and (visit.has_warning or not earlier.has_warning)
    })

    kept_visits = tx.keeps_rule(
      "a household keeps its turn for a visit until a warden has told it",
      none_dropped,
    )
    proved require kept_visits
  }

  // These are true of all the rows, so a new release also tests those that it starts with.
  fn invariants(before: State, after: State, edit checks: saved_state.Checks) {
    State { blocks, households, contacts, arrangements, promised, visits, .. } = after

    blocks_exist = households.all_new_values(
      before.households,
      it => it.block,
      id => blocks.has(id),
    )
      and blocks.all_changes(
        before.blocks,
        (id, _, _) => blocks.has(id) or not after.is_lived_in(id),
      )
    kept_blocks = checks.keeps_rule("every household's block is on the map", blocks_exist)
    proved require kept_blocks

    homes_surveyed = households.all_new_values(
      before.households,
      it => it.block,
      id => after.is_surveyed(id),
    )
      and blocks.all_changes(
        before.blocks,
        (id, _, _) => after.is_surveyed(id)
          or not before.is_surveyed(id)
          or not after.is_lived_in(id),
      )
    kept_surveyed = checks.keeps_rule("every household's block is surveyed", homes_surveyed)
    proved require kept_surveyed

    // One household without them would stop its whole cluster's roll call from being shown.
    contacts_match = households.all_changes(
      before.households,
      (id, _, _) => after.has_own_contact(id),
    ) and contacts.all_changes(before.contacts, (id, _, _) => after.has_own_contact(id))
    kept_contacts =
      checks.keeps_rule("contact details come and go with their household", contacts_match)
    proved require kept_contacts

    households_exist = arrangements.all_changes(before.arrangements, (_, _, became) => {
      arrangement = became else return true
      not arrangement.status.is_open() or after.has_both_households(arrangement)
    })
      and households.all_changes(before.households, (id, _, _) => {
        households.has(id) or not after.has_open_arrangements(id)
      })

    kept_households =
      checks.keeps_rule("an open arrangement has both its households", households_exist)
    proved require kept_households

    visited_exist = visits.all_changes(
      before.visits,
      (id, _, _) => households.has(id) or not visits.has(id),
    )
      and households.all_changes(
        before.households,
        (id, _, _) => households.has(id) or not visits.has(id),
      )
    kept_visited = checks.keeps_rule("a visit goes with its household", visited_exist)
    proved require kept_visited

    // A limit on a group of rows takes two rules: one keeps the total right, and one limits it.
    totals_add_up = arrangements.totals_match(
      before.arrangements,
      key: it => it.host_id,
      amount: it => it.beds_held(),
      totals: promised,
      totals_before: before.promised,
      total: total => total,
    )
    kept_totals = checks.keeps_rule("a host's total is the sum of their promises", totals_add_up)
    proved require kept_totals

    // Nobody is overbooked in an empty State, so if no change overbooks a host, none ever is.
    within_beds = promised.all_changes(before.promised, (id, _, _) => still_fits(before, after, id))
      and households.all_changes(before.households, (id, _, _) => still_fits(before, after, id))
    kept_beds = checks.keeps_rule("no host has promised more beds than they have", within_beds)
    proved require kept_beds
  }
}

// ## Rules about a change

fn check_names(before: State, after: State, author: Viewer, edit tx: saved_state.Tx) {
  State { names, blocks, households, .. } = after

  only_own_name = names.all_changes(before.names, (id, _, _) => id == author.id)
  tx.guard_rule("only a warden can set someone else's name", only_own_name or author.is_warden)

  names_show = names.all_new_values(before.names, name => name, name => visible.has_something(name))
    and blocks.all_new_values(before.blocks, it => it.name, name => visible.has_something(name))
    and households.all_new_values(
      before.households,
      it => it.name,
      name => visible.has_something(name),
    )
  kept_visible = tx.keeps_rule("a new name has something visible in it", names_show)
  proved require kept_visible
}

fn check_map(before: State, after: State, author: Viewer, edit tx: saved_state.Tx) {
  State { blocks, links, .. } = after

  is_same_map = blocks.all_changes(before.blocks, (_, _, _) => false)
    and links.all_changes(before.links, (_, _, _) => false)
  kept_map = tx.keeps_rule("only wardens change the map", author.is_warden or is_same_map)
  proved require kept_map

  marks_in_order = blocks.all_changes(before.blocks, (_, was, became) => {
    block = became else return true
    earlier = was else return not block.is_surveyed
    block.is_surveyed or not earlier.is_surveyed
  })

  kept_marks = tx.keeps_rule("a new block waits to be surveyed, and then stays so", marks_in_order)
  proved require kept_marks
}

fn check_households(before: State, after: State, author: Viewer, edit tx: saved_state.Tx) {
  State { blocks, households, contacts, .. } = after

  only_own_details = households.all_changes(before.households, (id, was, became) => {
    may_change_household(author, id, was, became)
  })
    and contacts.all_changes(before.contacts, (id, _, contact) => {
      household = households.get(id) else return contact is none
      author.speaks_for(id, household) and contact?.owner == id
    })

  kept_details = tx.keeps_rule("only whoever speaks for a household changes it", only_own_details)
  proved require kept_details

  none_confirmed = households.all_changes(before.households, (_, was, became) => {
    household = became else return true
    not household.is_confirmed or (was is some(earlier) and vouches_for(earlier, household))
  })

  kept_confirming = tx.keeps_rule(
    "only a warden confirms a household's name and block",
    author.is_warden or none_confirmed,
  )
  proved require kept_confirming

  // If it were lost, a move alone could make an arrangement safe.
  all_remembered = households.all_changes(before.households, (_, was, became) => {
    (some(earlier), some(household)) = (was, became) else return true
    household.is_confirmed or household.last_confirmed == as_last_confirmed(earlier)
  })

  kept_last_confirmed = tx.keeps_rule(
    "a household's last confirmed name and block are kept until it's confirmed again",
    all_remembered,
  )
  proved require kept_last_confirmed

  // This isn't an invariant, since an earlier release may have removed such a block.
  none_left_behind = blocks.all_changes(before.blocks, (id, _, _) => {
    blocks.has(id) or households.count_by(it => it.last_confirmed_block, id) == 0
  })

  kept_former_blocks = tx.keeps_rule(
    "a household's last confirmed block stays on the map until it's confirmed again",
    none_left_behind,
  )
  proved require kept_former_blocks
}

// All that a warden can do to a household that speaks for itself is to confirm or remove it.
fn may_change_household(author: Viewer, id: Str, was: Household?, became: Household?) -> Bool {
  household = became else return author.is_warden or id == author.id
  earlier = was else return author.speaks_for(id, household)
  household == Household { ..earlier, is_confirmed: true, last_confirmed: none }
    or (author.speaks_for(id, earlier) and household.has_account == earlier.has_account)
}

// A warden's word for a household covers only the name and the block that it had then.
fn vouches_for(earlier: Household, later: Household) -> Bool {
  earlier.is_confirmed and earlier.name == later.name and earlier.block == later.block
}

fn as_last_confirmed(household: Household) -> Identity? {
  if not household.is_confirmed { return household.last_confirmed }
  Identity { name: household.name, block: household.block }
}

// ## What the invariants ask of the rows

fn State.is_surveyed(self, id: BlockId) -> Bool { @blocks.get(id)?.is_surveyed == true }

fn State.has_own_contact(self, id: Str) -> Bool {
  if @households.has(id) { @contacts.get(id)?.owner == id } else { not @contacts.has(id) }
}

fn State.has_both_households(self, arrangement: Arrangement) -> Bool {
  @households.has(arrangement.guest_id) and @households.has(arrangement.host_id)
}

fn still_fits(before: State, after: State, host_id: Str) -> Bool {
  before.is_overbooked(host_id) or not after.is_overbooked(host_id)
}

// This reads the tables itself, so that it shares no mistake with the mutations.
fn State.is_overbooked(self, host_id: Str) -> Bool {
  (@promised.get(host_id) else 0) > (@households.get(host_id)?.beds else 0)
}
