// These tests break each rule on purpose. The mutations never do, so nothing else would notice if a
// rule were weakened or removed.

const as_resident = Role.resident.rank()
const as_warden = Role.warden.rank()

// Block 5 isn't surveyed. Blocks 1 and 2 are linked. Ann and Bo live in them, and Cy in block 3
// with Gogo, who has no account. Di hasn't been confirmed. Each has three people and four beds. Ann
// has asked Cy, and Bo has asked Gogo, who has promised two beds to Ann and is to be visited.
fn sample_state() -> State {
  var sample = State {}
  for id in 1..=5 { sample.blocks.insert(id, some_block(is_surveyed: id != 5)) }
  sample.links.insert((1, 2), some_link())
  for (id, block) in [("ann", 1), ("bo", 2), ("cy", 3), ("gogo", 3), ("di", 3)] {
    household = Household {
      ..living_in(block),
      has_account: id != "gogo",
      is_confirmed: id != "di",
    }

    sample.households.insert(id, household)
    sample.contacts.insert(id, contact_of(id))
  }

  force(edit sample, "ann", "cy", :asked)
  force(edit sample, "ann", "gogo", :accepted, 2)
  force(edit sample, "bo", "gogo", :asked)
  sample.visits.insert("gogo", some_visit())
  sample
}

fn between(guest_id: Str, host_id: Str, status: Status, beds: People = 3) -> Arrangement {
  agreed = Circumstances { guest_block: 1, host_block: 3, people: 3 }
  Arrangement { guest_id, host_id, beds, status, changed_at: Moment.epoch(), agreed }
}

// Saves an arrangement without any of the mutations' checks.
fn force(edit db: State, guest_id: Str, host_id: Str, status: Status, beds: People = 3) {
  db.arrangements.put("{guest_id}-{host_id}", between(guest_id, host_id, status, beds))
  if status is :accepted { db.promised.put(host_id, db.beds_promised(host_id) + beds) }
}

fn living_in(block: BlockId) -> Household {
  Household { name: "A name", block, people: 3, beds: 4, has_account: true, is_confirmed: false }
}

fn change(edit db: State, id: Str, make_edit: fn(edit Household)) {
  expect db.households.update(id, household => make_edit(edit household))
}

fn contact_of(id: Str, door: Door = "Green") -> Private<Contact> {
  Private(id, Contact { door, phone: "", needs: "" })
}

fn some_link() -> Link { Link { warden_id: "wes", recorded_at: Moment.epoch() } }

fn some_visit() -> Visit {
  Visit { since: Moment.epoch(), has_warning: true, news_number: 1 }
}

fn some_block(is_surveyed: Bool = false) -> Block {
  Block { name: "A block", square: Square { column: 0, row: 0 }, is_surveyed }
}

// Returns the name of the rule that stops this user's edit of the sample, or none if it's allowed.
fn broken_rule(user_id: Str, role: Int, make_edit: fn(edit State)) -> Text? {
  broken_rule_in(sample_state(), user_id, role, make_edit)
}

fn broken_rule_in(before: State, user_id: Str, role: Int, make_edit: fn(edit State)) -> Text? {
  var after = copy before, tx = saved_state.fake_tx(user_id, Moment.epoch(), role)
  make_edit(edit after)
  saved_state.run_rules(before, after, edit tx)
  tx.broken_rule.map(error => "{error.text()}")
}

test "only a warden can set someone else's name" {
  expect broken_rule("ann", as_resident, db => db.names.put("ann", "Ann")) is none
  expect broken_rule("wes", as_warden, db => db.names.put("ann", "Ann")) is none
  expect broken_rule("bo", as_resident, db => db.names.put("ann", "Ann"))
    == "only a warden can set someone else's name"
}

test "a new name has something visible in it" {
  (rule, name) = ("a new name has something visible in it", "\u{200e}")
  expect broken_rule("wes", as_warden, db => db.names.put("ann", name)) == rule
  expect broken_rule("wes", as_warden, db => db.blocks.put(6, Block { ..some_block(), name }))
    == rule
  expect broken_rule("wes", as_warden, db => change(edit db, "gogo", it => it.name = name)) == rule
}

test "only wardens change the map" {
  rule = "only wardens change the map"
  expect broken_rule("wes", as_warden, db => db.blocks.put(6, some_block())) is none
  expect broken_rule("ann", as_resident, db => db.blocks.put(6, some_block())) == rule
  expect broken_rule("ann", as_resident, db => db.blocks.remove(4)) == rule
  expect broken_rule("ann", as_resident, db => db.links.put((1, 3), some_link())) == rule
  expect broken_rule("ann", as_resident, db => db.links.remove((1, 2))) == rule
}

test "a new block waits to be surveyed, and then stays so" {
  rule = "a new block waits to be surveyed, and then stays so"
  expect broken_rule("wes", as_warden, db => db.blocks.put(5, some_block(is_surveyed: true)))
    is none
  expect broken_rule("wes", as_warden, db => db.blocks.put(6, some_block(is_surveyed: true)))
    == rule
  expect broken_rule("wes", as_warden, db => db.blocks.put(4, some_block(is_surveyed: false)))
    == rule
}

test "only whoever speaks for a household changes it" {
  rule = "only whoever speaks for a household changes it"
  expect broken_rule("ann", as_resident, db => change(edit db, "ann", it => it.people = 5)) is none
  expect broken_rule("wes", as_warden, db => change(edit db, "gogo", it => it.people = 5)) is none
  expect broken_rule("wes", as_warden, db => change(edit db, "ann", it => it.people = 5)) == rule
  expect broken_rule("wes", as_warden, db => change(edit db, "ann", it => it.has_account = false))
    == rule
  expect broken_rule(
    "bo",
    as_resident,
    db => change(edit db, each("ann", "gogo"), it => it.people = 5),
  ) == rule
  expect broken_rule("bo", as_resident, db => db.households.put("ed", living_in(1))) == rule
  expect broken_rule("bo", as_resident, db => db.households.remove("di")) == rule

  contact = contact_of("ann", door: "Blue")
  expect broken_rule("ann", as_resident, db => db.contacts.put("ann", contact)) is none
  expect broken_rule("wes", as_warden, db => db.contacts.put("ann", contact)) == rule
}

test "only a warden confirms a household's name and block" {
  rule = "only a warden confirms a household's name and block"
  expect broken_rule("wes", as_warden, db => change(edit db, "di", it => it.is_confirmed = true))
    is none
  expect broken_rule("di", as_resident, db => change(edit db, "di", it => it.is_confirmed = true))
    == rule
  expect broken_rule("ann", as_resident, db => change(edit db, "ann", it => it.name = "Cy")) == rule
  expect broken_rule("ann", as_resident, db => change(edit db, "ann", it => it.block = 4)) == rule
  expect broken_rule("wes", as_warden, db => change(edit db, "gogo", it => it.block = 4)) is none
}

test "a household's last confirmed name and block are kept until it's confirmed again" {
  rule = "a household's last confirmed name and block are kept until it's confirmed again"
  remembered: Identity? =
    each(none, some(1), some(4)).map(block => Identity { name: "A name", block })
  moved = Household { ..living_in(4), last_confirmed: remembered }
  expect broken_rule("ann", as_resident, db => db.households.put("ann", moved))
    == if remembered?.block == 1 { none } else { some(rule) }
  expect broken_rule("di", as_resident, db => db.households.put("di", moved))
    == if remembered is none { none } else { some(rule) }
}

// Ann has moved from block 4 to block 1, and waits to be confirmed again.
fn with_a_mover() -> State {
  var sample = sample_state()
  last_confirmed = Identity { name: "A name", block: 4 }
  sample.households.put("ann", Household { ..living_in(1), last_confirmed })
  sample
}

test "a household's last confirmed block stays on the map until it's confirmed again" {
  expect broken_rule("wes", as_warden, db => db.blocks.remove(4)) is none
  expect broken_rule_in(with_a_mover(), "wes", as_warden, db => db.blocks.remove(4))
    == "a household's last confirmed block stays on the map until it's confirmed again"
}

test "a last confirmed block that an earlier release removed doesn't count" {
  var db = with_a_mover()
  warden = Viewer { id: "wes", is_warden: true }
  expect db.pairing(warden, "ann-gogo").guest_was_in == 4
  db.blocks.remove(4)
  expect db.pairing(warden, "ann-gogo").guest_was_in is none
  expect broken_rule_in(db, "wes", as_warden, it => it.blocks.remove(5)) is none
}

test "every household's block is on the map" {
  rule = "every household's block is on the map"
  expect broken_rule("di", as_resident, db => change(edit db, "di", it => it.block = 9)) == rule
  expect broken_rule("wes", as_warden, db => db.blocks.remove(3)) == rule
}

test "every household's block is surveyed" {
  expect broken_rule("di", as_resident, db => change(edit db, "di", it => it.block = 4)) is none
  expect broken_rule("di", as_resident, db => change(edit db, "di", it => it.block = 5))
    == "every household's block is surveyed"
}

// The rules about an arrangement that more than one test breaks.
const own_word = "nobody asks, answers or cancels in another household's name"
const lapsing = "only a request lapses, and only as its host fills up"
const unneeded = "an arrangement is closed as unneeded only if its host has a bed for each guest"
const ending_whole = "only a warden ends an arrangement, and leaves its terms alone"

const staying_closed =
  "a closed arrangement stays so, unless a warden puts a promise back just as it was"

const leaving = "an arrangement says that a household has left only once it has"

test "an arrangement begins as a request, keeps its households, never grows and is never erased" {
  rule = "an arrangement begins as a request, keeps its households, never grows and is never erased"
  expect broken_rule("bo", as_resident, db => force(edit db, "bo", "cy", :accepted)) == rule
  expect broken_rule("ann", as_resident, db => db.arrangements.remove("ann-cy")) == rule
  expect broken_rule("cy", as_resident, db => force(edit db, "ann", "cy", :accepted, 4)) == rule
  expect broken_rule("ann", as_resident, db => force(edit db, "ann", "cy", :asked, 2)) == rule

  other = each(between("ann", "gogo", :ended), between("bo", "cy", :ended))
  expect broken_rule("wes", as_warden, db => db.arrangements.put("ann-cy", other)) == rule
}

test "nobody asks in another household's name" {
  expect broken_rule("bo", as_resident, db => force(edit db, "bo", "cy", :asked)) is none
  expect broken_rule("wes", as_warden, db => force(edit db, "gogo", "bo", :asked)) is none
  expect broken_rule("wes", as_warden, db => force(edit db, "bo", "cy", :asked)) == own_word
}

test "a request is answered or closed only by whoever has the say in that" {
  (user, role) =
    each(("ann", as_resident), ("bo", as_resident), ("cy", as_resident), ("wes", as_warden))
  (status, allowed_user, rule) = each(
    (Status.accepted, "cy", own_word),
    (Status.declined, "cy", own_word),
    (Status.cancelled, "ann", own_word),
    (Status.ended, "wes", ending_whole),
    (Status.left, "", leaving),
    (Status.lapsed, "", lapsing),
    (Status.unneeded, "", if user == "cy" { unneeded } else { own_word }),
  )
  expect broken_rule(user, role, db => force(edit db, "ann", "cy", status))
    == if user == allowed_user { none } else { some(rule) }
}

test "only a request lapses, and only as its host is left with no bed free" {
  (beds, guest) = (each(2, 3), each("bo", "ann"))
  expect broken_rule("wes", as_warden, db => {
    change(edit db, "gogo", it => it.beds = beds)
    force(edit db, guest, "gogo", :lapsed, 2)
  }) == if beds == 2 and guest == "bo" { none } else { some(lapsing) }
}

test "only its host closes an arrangement as unneeded, and only if it has a bed for each guest" {
  var before = sample_state()
  (people, (user, role)) = (each(2, 3), each(("ann", as_resident), ("wes", as_warden)))
  change(edit before, "ann", it => it.people = people)
  before.arrangements.put("ann-gogo-2", between("ann", "gogo", :asked))
  expect broken_rule_in(
    before,
    user,
    role,
    db => db.arrangements.put("ann-gogo-2", between("ann", "gogo", :unneeded)),
  ) == if user != "wes" { some(own_word) } else if people == 3 { some(unneeded) } else { none }
}

// Takes one bed off Gogo's promise to Ann, with any other edit of it.
fn shrink_promise(edit db: State, make_edit: fn(edit Arrangement)) {
  var promise = between("ann", "gogo", :accepted, 1)
  make_edit(edit promise)
  db.arrangements.put("ann-gogo", promise)
  db.promised.put("gogo", 1)
}

test "a guest may take beds off a promise, but not renew it or clear its flags" {
  expect broken_rule("ann", as_resident, db => shrink_promise(edit db, _ => {})) is none
  expect broken_rule("bo", as_resident, db => shrink_promise(edit db, _ => {}))
    == "only its two households take beds off a promise"
  expect broken_rule("ann", as_resident, db => shrink_promise(edit db, it => it.changed_at += 1s))
    == own_word
  expect broken_rule("ann", as_resident, db => shrink_promise(edit db, it => it.agreed.people = 1))
    == own_word
  expect broken_rule("ann", as_resident, db => force(edit db, "ann", "cy", :accepted, 1))
    == own_word
}

// Saves Gogo's promise to Ann with this status, and with any other edit of it.
fn set_promise(edit db: State, status: Status, make_edit: fn(edit Arrangement)) {
  var promise = between("ann", "gogo", status, 2)
  if status is not :accepted {
    promise.ending = Ending { promised_at: promise.changed_at, requests_made: 1 }
    promise.changed_at += 1h
  }

  make_edit(edit promise)
  db.arrangements.put("ann-gogo", promise)
  db.promised.put("gogo", promise.beds_held())
}

fn with_promise(status: Status) -> State {
  var sample = sample_state()
  set_promise(edit sample, status, _ => {})
  sample
}

test "an ending keeps all of a promise, and leaves nothing of a request to put back" {
  expect broken_rule("wes", as_warden, db => set_promise(edit db, :ended, _ => {})) is none
  expect broken_rule(
    "wes",
    as_warden,
    db => set_promise(edit db, :ended, it => match each(1, 2, 3) {
      1 => it.beds = 1
      2 => it.agreed.people = 1
      else => it.ending = Ending { promised_at: it.changed_at, requests_made: 1 }
    }),
  ) == ending_whole

  ending = Ending { promised_at: Moment.epoch(), requests_made: 1 }
  request = Arrangement { ..between("ann", "cy", :ended), ending }
  expect broken_rule("wes", as_warden, db => db.arrangements.put("ann-cy", request)) == ending_whole
}

test "only a warden puts a promise back, and only one that a warden ended" {
  (user, role) = each(("ann", as_resident), ("wes", as_warden))
  status = each(Status.ended, Status.withdrawn, Status.cancelled, Status.left)
  expect broken_rule_in(
    with_promise(status),
    user,
    role,
    db => set_promise(edit db, :accepted, _ => {}),
  ) == if user == "wes" and status is :ended { none } else { some(staying_closed) }
}

test "a promise is put back just as it was" {
  expect broken_rule_in(with_promise(:ended), "wes", as_warden, db => {
    set_promise(edit db, :accepted, it => match each(1, 2, 3) {
      1 => it.beds = 1
      2 => it.agreed.people = 1
      else => it.changed_at += 1h
    })
  }) == staying_closed
}

test "an ending is made final only as a household is removed, and then stays so" {
  var final = sample_state()
  ending = Ending { promised_at: Moment.epoch(), requests_made: 1, is_final: true }
  set_promise(edit final, :ended, it => it.ending = ending)
  expect broken_rule_in(with_promise(:ended), "ann", as_resident, db => db = copy final) == leaving
  expect broken_rule_in(
    final,
    "wes",
    as_warden,
    db => set_promise(edit db, each(:ended, :accepted), _ => {}),
  ) == staying_closed
}

test "a warden can't make requests lapse on a host with an account without putting a promise back" {
  var before = sample_state()
  force(edit before, "bo", "cy", :accepted, 4)
  expect broken_rule_in(before, "wes", as_warden, db => force(edit db, "ann", "cy", :lapsed))
    == lapsing
}

test "only confirmed households in different clusters are matched" {
  rule = "only confirmed households in different clusters are matched"
  expect broken_rule(
    "ann",
    as_resident,
    db => force(edit db, "ann", each("ann", "bo", "di"), :asked),
  ) == rule
  expect broken_rule("di", as_resident, db => force(edit db, "di", "ann", :asked)) == rule
  expect broken_rule("cy", as_warden, db => {
    db.links.put((2, 3), some_link())
    force(edit db, "ann", "cy", :accepted)
  }) == rule
}

test "a host's yes leaves it holding no more beds for the guests than they have people" {
  rule = "a host's yes leaves it holding no more beds for the guests than they have people"
  var before = sample_state()
  before.arrangements.put("ann-gogo-2", between("ann", "gogo", :asked, 2))
  beds = each(1, 2)
  expect broken_rule_in(before, "wes", as_warden, db => {
    db.arrangements.put("ann-gogo-2", between("ann", "gogo", :accepted, beds))
    db.promised.put("gogo", 2 + beds)
  }) == if beds == 1 { none } else { some(rule) }

  change(edit before, "ann", it => it.people = 1)
  expect broken_rule_in(before, "wes", as_warden, db => {
    set_promise(edit db, :accepted, it => (it.beds, it.changed_at) = (beds, Moment.epoch() + 1h))
  }) == if beds == 1 { none } else { some(rule) }
}

test "a household keeps its turn for a visit until a warden has told it" {
  rule = "a household keeps its turn for a visit until a warden has told it"
  more_news = Visit { ..some_visit(), news_number: 2 }
  expect broken_rule("ann", as_resident, db => db.visits.put("gogo", more_news)) is none
  expect broken_rule("wes", as_warden, db => db.visits.remove("gogo")) is none
  expect broken_rule("ann", as_resident, db => db.visits.remove("gogo")) == rule

  put_back = each(
    Visit { ..more_news, has_warning: false },
    Visit { ..more_news, since: Moment.epoch() + 1s },
  )
  expect broken_rule("wes", as_warden, db => db.visits.put("gogo", put_back)) == rule
}

fn erase(edit db: State, id: Str) {
  db.households.remove(id)
  db.contacts.remove(id)
}

test "contact details come and go with their household" {
  rule = "contact details come and go with their household"
  expect broken_rule("di", as_resident, db => erase(edit db, "di")) is none
  expect broken_rule("di", as_resident, db => db.households.remove("di")) == rule
  expect broken_rule("ed", as_resident, db => db.households.put("ed", living_in(1))) == rule
}

test "an open arrangement has both its households" {
  expect broken_rule("wes", as_warden, db => erase(edit db, each("ann", "cy")))
    == "an open arrangement has both its households"
}

test "a visit goes with its household" {
  expect broken_rule("wes", as_warden, db => db.visits.put("ed", some_visit()))
    == "a visit goes with its household"
}

test "a host's total is the sum of their promises" {
  expect broken_rule("wes", as_warden, db => db.promised.put("gogo", each(1, 3)))
    == "a host's total is the sum of their promises"
}

test "no host has promised more beds than they have" {
  rule = "no host has promised more beds than they have"
  expect broken_rule("wes", as_warden, db => force(edit db, "bo", "gogo", :accepted, 2)) is none
  expect broken_rule("wes", as_warden, db => force(edit db, "bo", "gogo", :accepted, 3)) == rule
  expect broken_rule("wes", as_warden, db => change(edit db, "gogo", it => it.beds = 2)) is none
  expect broken_rule("wes", as_warden, db => change(edit db, "gogo", it => it.beds = 1)) == rule
}

// No change leaves such a request any more, but an earlier release may have saved one.
test "a request that's already waiting on a full host lapses at its next promise, and no sooner" {
  var db = sample_state()
  change(edit db, "gogo", it => it.beds = 2)
  (warden, now) = (Viewer { id: "wes", is_warden: true }, Moment.epoch())
  details = Details {
    name: "Gogo",
    block: 3,
    people: 3,
    beds: 2,
    door: "Red",
    phone: "",
    needs: "",
  }

  expect db.change_details(warden, now, "gogo", details) == []
  expect db.accept(warden, now, "ann-gogo", 2) == ["bo"]
}

test "a no stops a put-back just if it came after the ending, whatever the clock says" {
  var db = sample_state()
  db.arrangements.put("ann-gogo-2", between("ann", "gogo", :asked, 1))
  (warden, start) = (Viewer { id: "wes", is_warden: true }, Moment.epoch() + 24h)
  (is_no_first, later) = (each(true, false), start + each(1s, 0s, 1h * -1))
  if is_no_first { db.decline(warden, start, "ann-gogo-2") }
  db.end(warden, if is_no_first { later } else { start }, "ann-gogo")
  if not is_no_first { db.decline(warden, later, "ann-gogo-2") }
  expect (db.reason_to_stay_closed("ann-gogo", later) is none) == is_no_first
}

test "a no stops the put-back of an earlier release's ending unless it's dated before that" {
  var db = with_promise(:ended)
  (ended_at, gap) = (Moment.epoch() + 1h, each(1s * -1, 0s, 1s))
  no = between("ann", "gogo", each(:declined, :withdrawn), 1)
  db.arrangements.put("ann-gogo-2", Arrangement { ..no, changed_at: ended_at + gap })
  ending = Ending { promised_at: Moment.epoch(), requests_made: 2 }
  set_promise(edit db, :ended, it => it.ending = ending)
  expect (db.reason_to_stay_closed("ann-gogo", ended_at + 1h) is none) == (gap < 0s)
}
