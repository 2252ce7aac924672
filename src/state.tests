// These tests break each rule on purpose. The mutations never do, so nothing else would notice if a
// rule were weakened or removed.

const resident = Role.resident.rank()
const warden = Role.warden.rank()

fn sample_state() -> State {
  var sample = State {}
  for id in 1..=3 { sample.blocks.insert(id, some_block()) }
  sample.links.insert((1, 2), some_link())
  sample
}

fn some_link() -> Link { Link { warden_id: "wes", recorded_at: Moment.epoch() } }

fn some_block() -> Block {
  Block { name: "A block", square: Square { column: 0, row: 0 } }
}

// Returns the name of the rule that stops this user's edit of the sample, or none if it's allowed.
fn broken_rule(user_id: Str, role: Int, make_edit: fn(edit State)) -> Text? {
  before = sample_state()
  var after = copy before, tx = saved_state.fake_tx(user_id, Moment.epoch(), role)
  make_edit(edit after)
  saved_state.run_rules(before, after, edit tx)
  tx.broken_rule.map(error => "{error.text()}")
}

test "only a warden can set someone else's name" {
  expect broken_rule("ann", resident, db => db.names.put("ann", "Ann")) is none
  expect broken_rule("wes", warden, db => db.names.put("ann", "Ann")) is none
  expect broken_rule("bo", resident, db => db.names.put("ann", "Ann"))
    == "only a warden can set someone else's name"
}

test "only wardens change the map" {
  rule = "only wardens change the map"
  expect broken_rule("wes", warden, db => db.blocks.put(4, some_block())) is none
  expect broken_rule("ann", resident, db => db.blocks.put(4, some_block())) == rule
  expect broken_rule("ann", resident, db => db.blocks.remove(3)) == rule
  expect broken_rule("ann", resident, db => db.links.put((1, 3), some_link())) == rule
  expect broken_rule("ann", resident, db => db.links.remove((1, 2))) == rule
}
