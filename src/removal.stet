// How a household is taken off the list, with all that depends on it.
part of state

// A household may leave, and a warden may remove any.
pub fn State.remove_household(edit self, viewer: Viewer, now: Moment, id: Str) {
  claim if succeeds {
    every key: Text {
      if @arrangements.row(key) is some(it) and it.involves(id) {
        not @has_put_back_button(key, now)
      }
    }
  }

  _ = @household(viewer, id)
  @households.remove(id)
  @contacts.remove(id)
  @visits.remove(id)
  @make_endings_final(id)
  @close_all_of(id, now)
}

// Closes the open arrangements of a household that's being removed. The tests that repeat what the
// index says are there for the rules' proofs.
fn State.close_all_of(edit self, household_id: Str, now: Moment) {
  for id in @arrangements.all_with_key(it => it.open, household_id).keys() {
    invariant every host_id: Text { @beds_promised(host_id) <= (old self).beds_promised(host_id) }
    invariant every key: Text {
      @arrangements.row(key) == (old @arrangements).row(key)
        or ((old @arrangements).row(key) is some(was)
          and was.status.is_open()
          and was.involves(household_id)
          and @arrangements.row(key) == some(Arrangement { ..was, status: :left, changed_at: now }))
    }

    arrangement = @arrangements.get(id) else continue
    if arrangement.status.is_open() and arrangement.involves(household_id) {
      @close(id, arrangement, :left, now)
    }
  }

  if @has_open_arrangements(household_id) or @beds_promised(household_id) > 0 {
    panic("they've all been closed")
  }
}

fn State.has_open_arrangements(self, household_id: Str) -> Bool {
  @arrangements.count_by(it => it.open, household_id) > 0
}
