// The rules in NOTES.md that are about saved data. They run after every change, and if one is
// broken, nothing is saved. Each `proved require` has `stet prove` show that no mutation breaks it.
part of state

pub State is saved_state.Stored {
  keeps_members = true
  keeps_jobs = true
  staff_role = Role.warden.rank()

  fn rules(before: State, after: State, edit tx: saved_state.Tx) {
    // A new table won't compile until it's listed here.
    State { names, blocks, links, last_block_id: _, households, contacts } = after
    is_warden = roles.is_warden(tx.role)
    author = Viewer { id: tx.user_id, is_warden }

    only_own_name = names.all_changes(before.names, (id, _, _) => id == tx.user_id)
    tx.guard_rule("only a warden can set someone else's name", only_own_name or is_warden)

    is_same_map = blocks.all_changes(before.blocks, (_, _, _) => false)
      and links.all_changes(before.links, (_, _, _) => false)
    kept_map = tx.keeps_rule("only wardens change the map", is_warden or is_same_map)
    proved require kept_map

    only_own_details = households.all_changes(before.households, (id, was, now) => {
      may_change_household(author, id, was, now)
    })
      and contacts.all_changes(before.contacts, (id, _, contact) => {
        household = households.get(id) else return contact is none
        author.speaks_for(id, household) and contact?.owner == id
      })

    kept_details = tx.keeps_rule("only whoever speaks for a household changes it", only_own_details)
    proved require kept_details

    none_confirmed = households.all_changes(before.households, (_, was, now) => {
      was?.is_confirmed == true or now?.is_confirmed != true
    })

    kept_confirming =
      tx.keeps_rule("only a warden confirms a household", is_warden or none_confirmed)
    proved require kept_confirming
  }

  // These are true of all the rows, so a new release also tests those that it starts with.
  fn invariants(before: State, after: State, edit checks: saved_state.Checks) {
    State { blocks, households, .. } = after

    blocks_exist = households.all_new_values(
      before.households,
      it => it.block,
      id => blocks.has(id),
    )
      and blocks.all_changes(
        before.blocks,
        (id, _, _) => blocks.has(id) or not after.is_lived_in(id),
      )
    kept_blocks = checks.keeps_rule("every household's block is on the map", blocks_exist)
    proved require kept_blocks
  }
}

// All that a warden can do to a household that speaks for itself is to confirm or remove it.
fn may_change_household(author: Viewer, id: Str, was: Household?, now: Household?) -> Bool {
  household = now else return author.is_warden or id == author.id
  earlier = was else return author.speaks_for(id, household)
  household == Household { ..earlier, is_confirmed: true }
    or (author.speaks_for(id, earlier) and household.has_account == earlier.has_account)
}
