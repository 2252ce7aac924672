// The rules in NOTES.md that are about saved data. They run after every change, and if one is
// broken, nothing is saved. Each `proved require` has `stet prove` show that no mutation breaks it.
part of state

pub State is saved_state.Stored {
  keeps_members = true
  keeps_jobs = true
  staff_role = Role.warden.rank()

  fn rules(before: State, after: State, edit tx: saved_state.Tx) {
    // A new table won't compile until it's listed here.
    State { names, blocks, links, last_block_id: _ } = after
    is_warden = roles.is_warden(tx.role)

    only_own_name = names.all_changes(before.names, (id, _, _) => id == tx.user_id)
    tx.guard_rule("only a warden can set someone else's name", only_own_name or is_warden)

    is_same_map = blocks.all_changes(before.blocks, (_, _, _) => false)
      and links.all_changes(before.links, (_, _, _) => false)
    kept_map = tx.keeps_rule("only wardens change the map", is_warden or is_same_map)
    proved require kept_map
  }
}
