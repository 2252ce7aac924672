import calls { Edit, ExportCall, Seen }
import server/access_test { Customer }
import server/scenarios { TestClient, anonymous }
import server/two_worlds
import ../share/grid { Square }
import ./arrangements { Terms }
import ./blocks
import ./helpers {
  Resident, add_block, asks, at_door, confirmed, declines, details_of, gives_back, invited, joined,
  moves_in, signed_in, stays_with, terms_of, with_four_blocks,
}
import ./households { Profile }
import ./main { play }
import ./matching
import ./people
import ./put_backs { Offer }

// This fails if a user can see or change what's another's, or use what's only for staff. It finds
// each export by itself. What the app is meant to share is listed here.
test "each route keeps users apart" with scenarios {
  set_time_limit(5m)
  access_test.run(play_on_a_map, set_up_users, [
    :shared("/_calls/account/join"),
    :shared("/_calls/reset/*"),
    :shared("/_calls/blocks/map"),
    :shared_reply("/_calls/matching/search"),              // It names the hosts that it suggests.
    :shared_input("/_calls/arrangements/ask", "host_id"),  // Any confirmed host may be asked.
  ])
}

// ## Secrets
// Each of these plays a scene twice, changing only a secret, and fails if any route then sends an
// outsider something different. That covers the routes that are listed as shared above. Each
// outsider is invited, and doesn't join, so that the scene has a working call of set_password.

test "a neighbour can't tell which household has asked a host" with scenarios {
  set_time_limit(5m)
  two_worlds.run(play, worlds => {
    warden = with_four_blocks()
    (ann, host) = (confirmed(warden, "ann", 1, 2, 2), at_door(warden, "host", 2, 1, 6))
    bo = confirmed(warden, "bo", 1, 2, 2)
    nosy = moves_in(warden, invited("nosy").0, "nosy", 3, 9, 2)
    _ = worlds.secretly_either(
      owner: warden,
      outsiders: [nosy.client],
      () => ann.client.post_call(Server.arrangements.ask(ann.id, host.id, 2)),
      () => bo.client.post_call(Server.arrangements.ask(bo.id, host.id, 2)),
    )

    _ = asks(nosy, host, 6)
    try_everything_on(nosy, terms_of(nosy, host), "{ann.id}-{host.id}-1")
    try_the_rest(nosy.client)
  })
}

test "a host's other guest can't tell who has been promised beds" with scenarios {
  set_time_limit(5m)
  two_worlds.run(play, worlds => {
    warden = with_four_blocks()
    (ann, bo, host) = (
      at_door(warden, "ann", 1, 2, 2),
      at_door(warden, "bo", 1, 2, 2),
      at_door(warden, "host", 2, 1, 6),
    )
    nosy = moves_in(warden, invited("nosy").0, "nosy", 3, 9, 2)
    stays_with(nosy, host, 1)
    (first, second) = (asks(ann, host, 2), asks(bo, host, 2))
    _ = worlds.secretly_either(
      owner: warden,
      outsiders: [nosy.client],
      () => warden.post_call(Server.arrangements.accept(Seen.of(first), 2)),
      () => warden.post_call(Server.arrangements.accept(Seen.of(second), 2)),
    )

    try_everything_on(nosy, first, first.id)
    try_the_rest(nosy.client)
  })
}

test "a host can't tell that their guest has too many beds, or another host" with scenarios {
  set_time_limit(5m)
  two_worlds.run(play, worlds => {
    warden = with_four_blocks()
    (ann, other) = (at_door(warden, "ann", 1, 6, 0), at_door(warden, "other", 2, 1, 9))
    host = moves_in(warden, invited("host").0, "host", 3, 1, 3)
    stays_with(ann, host, 3)
    request = asks(ann, other, 3)
    ann.change(it => it.people = 4)
    (promise, answer) = (terms_of(ann, host), Seen.of(terms_of(ann, other)))
    _ = worlds.secretly(owner: warden, outsiders: [host.client], () => {
      warden.post_call(Server.arrangements.accept(answer, 3))
    })

    try_everything_on(host, request, request.id)
    _ = host.client.post_call(Server.arrangements.give_back(Seen.of(promise), 2))
    try_the_rest(host.client)
  })
}

test "a guest who is still waiting can't tell what the host's phone number is" with scenarios {
  set_time_limit(5m)
  two_worlds.run(play, worlds => {
    warden = with_four_blocks()
    (ann, host) =
      (moves_in(warden, invited("ann").0, "ann", 1, 2, 0), at_door(warden, "host", 2, 1, 6))
    (request, was) = (asks(ann, host, 2), host.profile())
    _ = worlds.secretly_either(
      owner: warden,
      outsiders: [ann.client],
      () => warden.post_call(new_phone(was, "082 555 0001")),
      () => warden.post_call(new_phone(was, "082 555 0002")),
    )

    // A right guess mustn't be answered differently from a wrong one.
    guess = Profile { ..was, details: Details { ..was.details, phone: "082 555 0001" } }
    _ = ann.client.post_call(Server.households.confirm(Seen.of(guess)))
    _ = ann.client.post_call(Server.households.remove(Seen.of(guess)))
    _ = ann.client.post_call(new_phone(guess, ""))
    try_everything_on(ann, request, "{host.id}-{ann.id}-1")
    try_everything_on(ann, request, request.id)
    try_the_rest(ann.client)
  })
}

test "a guest who was turned down can't tell where the host has moved to" with scenarios {
  set_time_limit(5m)
  two_worlds.run(play, worlds => {
    warden = with_four_blocks()
    (ann, host) =
      (moves_in(warden, invited("ann").0, "ann", 1, 2, 0), at_door(warden, "host", 2, 1, 6))
    _ = asks(ann, host, 2)
    declines(host, ann)
    (request, was) = (asks(ann, at_door(warden, "another", 4, 1, 1), 1), host.profile())
    _ = worlds.secretly_either(
      owner: warden,
      outsiders: [ann.client],
      () => warden.post_call(new_block(was, 1)),
      () => warden.post_call(new_block(was, 3)),
    )

    _ = ann.client.post_call(Server.arrangements.ask(ann.id, host.id, 1))
    try_everything_on(ann, terms_of(ann, host), "{ann.id}-{host.id}-1")
    try_everything_on(ann, request, "{host.id}-{ann.id}-1")
    try_everything_on(ann, request, request.id)
    try_the_rest(ann.client)
  })
}

fn new_block(was: Profile, block: Int) -> ExportCall<Details> {
  Server.households.update(was.id, Edit.of(was.details, Details { ..was.details, block }))
}

fn new_phone(was: Profile, phone: Str) -> ExportCall<Details> {
  Server.households.update(was.id, Edit.of(was.details, Details { ..was.details, phone }))
}

// Has an outsider send each call that takes an arrangement, aimed at the one that has this id,
// and then look for hosts.
fn try_everything_on(outsider: Resident, guess: Terms, id: Str) {
  seen = Seen.of(Terms { ..guess, id })
  _ = outsider.client.post_call(Server.arrangements.accept(seen, 1))
  _ = outsider.client.post_call(Server.arrangements.close_unneeded(seen))
  _ = outsider.client.post_call(Server.arrangements.decline(seen))
  _ = outsider.client.post_call(Server.arrangements.give_back(seen, 1))
  _ = outsider.client.post_call(Server.arrangements.end(seen))
  _ = outsider.client.post_call(Server.arrangements.cancel(seen))
  offer = Offer { terms: seen.value, ended_at: Moment.epoch(), lapsing: 0 }
  _ = outsider.client.post_call(Server.put_backs.put_back(Seen.of(offer)))
  _ = outsider.client.post_call(Server.matching.search(outsider.id, "", 30))
}

// Has an outsider send the calls that `two_worlds` can't make up.
fn try_the_rest(outsider: TestClient) {
  square = Square { column: 9, row: 9 }
  _ = outsider.post_call(Server.blocks.move(1, square))
  _ = outsider.post_call(Server.blocks.remove(4, Seen.of([])))
}

test "only wardens can tell what a member's email address is" with scenarios {
  set_time_limit(5m)
  two_worlds.run(play, worlds => {
    (admin, (bo, _)) = (with_four_blocks(), invited("bo"))
    _ = worlds.secretly_either(
      owner: admin,
      outsiders: [bo, anonymous()],
      () => admin.post_call(Server.people.invite("Ann", "ann@example.com", :resident)),
      () => admin.post_call(Server.people.invite("Ann", "amy@example.com", :resident)),
    )

    try_the_rest(bo)
  })
}

// ## Setting up

// What a warden may use follows `except`, so that a route that's added later is refused too.
const only_for_coordinators = """
  /_calls/people/* except /_calls/people/list /_calls/people/invite /_calls/people/withdraw
  /_calls/people/set_disabled
  """

// This is called for each of two customers, on one server. A customer is two households that have
// arrangements with each other.
fn set_up_users(name: Str) -> Customer {
  (signed_out, admin) = (joined("old-{name}"), signed_in("admin"))
  expect signed_out.post("/_calls/sign_out", "").status() == 204
  ((warden, _), (leaver, leaver_id)) =
    (invited("warden-{name}", :warden), invited("left-{name}", :warden))
  (own, partner) = set_up_households(admin, name)
  Customer {
    people: [own.client, partner.client],
    staff: [copy admin, copy warden],  // They may see every user's data.
    staff_only: [
      "/_calls/people/*",
      "/_calls/proposals/*",
      "/_calls/put_backs/*",
      "/_calls/rounds/*",
      "/_calls/survey/*",
      "/_calls/visits/*",
      "/_calls/arrangements/end",
      "/_calls/blocks/* except /_calls/blocks/map",
      "/_calls/households/confirm",
      "/_calls/households/register_at_door",
    ],
    refused: [(signed_out, "/_calls/account/me"), (warden, only_for_coordinators)],
    leavers: [(leaver, admin.new_call(Server.people.set_disabled(leaver_id, true)))],
  }
}

fn play_on_a_map(scene: fn()) {
  play(() => {
    _ = with_four_blocks()
    scene()
  })
}

// The test has these two try a request that works only once, such as confirming a household or
// adding a block, just before the set-up sends it. So those have to come last.
fn set_up_households(admin: TestClient, name: Str) -> (Resident, Resident) {
  home = if name == access_test.names[0] { 1 } else { 3 }
  (own, partner) =
    (former_warden(admin, name, home), former_warden(admin, "partner-{name}", home + 1))
  stays_with(own, partner, 2)

  // A second host steps in while the first is unsafe, which leaves beds to give back.
  stand_in = at_door(admin, "stand-in-{name}", 4 - home, 1, 2)
  _ = admin.send(Server.blocks.link(home, home + 1))
  stays_with(own, stand_in, 2)
  admin.send(Server.blocks.unlink(home, home + 1))
  gives_back(own, partner, 1)
  declines(stand_in, own)

  // A household that shrinks leaves its second request unneeded.
  stays_with(partner, own, 1)
  _ = asks(partner, own, 1)
  partner.change(it => it.people = 1)
  own.client.send(Server.arrangements.close_unneeded(Seen.of(terms_of(partner, own))))
  partner.change(it => it.people = 3)
  _ = (asks(own, partner, 1), asks(partner, own, 2))

  _ = confirmed(admin, "new-{name}", home, 1, 0)
  _ = admin.send(Server.blocks.link(home, add_block(admin, "Next {home}", home, 1)))
  (own, partner)
}

// A resident whose household needed no confirming, since they registered it as a warden.
fn former_warden(admin: TestClient, name: Str, block: Int) -> Resident {
  (client, id) = invited(name, :warden)
  client.send(Server.households.register(details_of(name, block, 2, 3)))
  admin.send(Server.people.set_role(id, :resident))
  Resident { client, id }
}
