// How a warden ends an arrangement, and puts back a promise that was ended by mistake.
part of state

const time_to_put_back = 24h * 7

pub fn State.end(edit self, viewer: Viewer, now: Moment, id: Str) {
  claim if succeeds and (old @arrangements).row(id) is some(was) and was.status is :accepted {
    @has_put_back_button(id, now)
      and @arrangements.row(id)?.changed_at == now
      and @arrangements.row(id)?.ending?.requests_made == @times_asked(was.guest_id, was.host_id)
      and @arrangements.row(id)?.ending?.noes_given == @times_refused(was.guest_id, was.host_id)
  }

  arrangement = @open_arrangement(viewer, id)
  viewer.check_is_warden()
  ending = if arrangement.status is :accepted {
    some(Ending {
      promised_at: arrangement.changed_at,
      requests_made: @requests_made(arrangement),
      noes_given: @noes_given(arrangement),
    })
  } else {
    none
  }

  @replace(id, arrangement, Arrangement { ..arrangement, status: :ended, changed_at: now, ending })
}

// Makes an ended promise just what it was. Returns the households whose requests lapse because of
// it.
pub fn State.put_back(edit self, viewer: Viewer, now: Moment, id: Str) -> List<Text> {
  claim succeeds == (old self).may_put_back(viewer, id, now)
  claim if fails { identical(self, old self) }
  claim if succeeds and @arrangements.row(id) is some(promise) {
    every key: Text {
      key == id or @lapses_if_full(old self, key, promise.host_id, now)
    }
  }

  // The harm: nobody is told that their beds are back where one fire could reach both homes.
  claim if succeeds { @arrangements.row(id) is some(it) and @is_safe(it) }

  viewer.check_is_warden()
  if @reason_to_stay_closed(id, now) is some(reason) { fail calls.invalid(reason) }
  ended = @arrangements.get(id) else panic("it can be put back")
  ending = ended.ending else panic("it can be put back")
  prove ended.status is :ended and ended.beds_held() == 0  // for the rule on a host's total

  (guest, host) = (@confirmed(ended.guest_id), @confirmed(ended.host_id))
  check_apart(guest, host, @clusters())
  @check_has_room(ended, host, ended.beds)
  @replace(id, ended, Arrangement {
    ..ended,
    status: :accepted,
    changed_at: ending.promised_at,
    ending: none,
  })

  @lapse_if_full(ended.host_id, now)
}

// The ended promises that a warden may try to put back.
pub fn State.pairings_to_put_back(self, viewer: Viewer, now: Moment) -> List<Pairing> {
  claim succeeds == viewer.is_warden
  claim if succeeds {
    every it in result { @has_put_back_button(it.id, now) }
  }

  claim if succeeds {
    every key: Text {
      if @has_put_back_button(key, now) { result.any(it => it.id == key) }
    }
  }

  viewer.check_is_warden()
  @all_pairings(viewer).filter(it => @reason_to_stay_closed(it.id, now) is none)
}

// How many waiting requests would lapse if this promise were put back.
pub fn State.requests_crowded_out(self, viewer: Viewer, id: Str) -> Int {
  viewer.check_is_warden()
  pairing = @pairing(viewer, id)
  fills_host = pairing.host is some(host) and @beds_free(pairing.host_id, host) == pairing.beds
  if fills_host { @waiting_ids(pairing.host_id).size } else { 0 }
}

// Why this arrangement can't be put back, whatever a warden or its households do.
fn State.reason_to_stay_closed(self, id: Str, now: Moment) -> Literal? {
  claim (result is none) == @has_put_back_button(id, now)

  arrangement = @arrangements.get(id) else return "There's no such arrangement."
  if arrangement.status.is_open() { return "That arrangement is already open." }
  if arrangement.status is not :ended {
    return "Only a promise that a warden ended can be put back."
  }

  ending = arrangement.ending
    else return "That was only a request, or it was ended before promises could be put back."
  if ending.is_final { return "One of the households has left since it was ended." }
  if now - arrangement.changed_at >= time_to_put_back {
    return "That promise was ended 7 days ago or more."
  }

  if @requests_made(arrangement) > ending.requests_made {
    return "The guests have asked that host again since it was ended."
  }

  if @has_said_no_since(arrangement, ending) {
    return "The host has said no to those guests since it was ended."
  }

  none
}

// A count tells which came first even if the clock stood still or was set back. An ending that has
// none goes by the dates.
fn State.has_said_no_since(self, ended: Arrangement, ending: Ending) -> Bool {
  claim result == @has_had_a_no(ended, ending)

  if ending.noes_given is some(earlier) { return @noes_given(ended) > earlier }
  later_noes = @count_between(ended.guest_id, ended.host_id, it => {
    it.status.is_a_no() and it.changed_at >= ended.changed_at
  })

  later_noes > 0
}

// How often its host has ever declined or withdrawn anything for its guests.
fn State.noes_given(self, arrangement: Arrangement) -> Int {
  claim result == @times_refused(arrangement.guest_id, arrangement.host_id)

  @count_between(arrangement.guest_id, arrangement.host_id, it => it.status.is_a_no())
}

// How often its guests have ever asked its host. Dates can't tell who has asked since, because an
// answer changes a request's date.
fn State.requests_made(self, arrangement: Arrangement) -> Int {
  claim result == @times_asked(arrangement.guest_id, arrangement.host_id)

  @count_between(arrangement.guest_id, arrangement.host_id, _ => true)
}

// A household that's removed may come back under the same id, but its earlier word doesn't.
fn State.make_endings_final(edit self, household_id: Str) {
  ids = @arrangements.all_with_key(it => it.household, household_id).keys()
  for done, id in ids {
    invariant every key: Text {
      if ids[..done].has(key)
          and (old @arrangements).row(key) is some(was)
          and was.status is :ended
          and was.ending is some(ending) {
        @arrangements.row(key)
          == some(Arrangement { ..was, ending: Ending { ..ending, is_final: true } })
      } else {
        @arrangements.row(key) == (old @arrangements).row(key)
      }
    }

    arrangement = @arrangements.get(id) else panic("the index has it")
    if arrangement.status is :ended and arrangement.ending is some(ending) {
      @arrangements.put(id, Arrangement {
        ..arrangement,
        ending: Ending { ..ending, is_final: true },
      })
    }
  }
}
