// What the scenes share. A file of tests gets its helpers from here, and `play` from main.tests.
//
// `Server.FILE.NAME(…)` makes the call that the page would. A client's `send` sends it and returns
// the result, or fails as it would on the page. `post_call` returns the whole reply.
import calls { Edit, Seen }
import test_tabs { BrowserTab, css }
import server/scenarios {
  Checkpoint, Reply, TestClient, anonymous, as_user, becomes_true, checkpoint, kill, last_as_reply,
  start, wait,
}
import ../share/grid { Square }
import ./account
import ./arrangements { Terms }
import ./blocks
import ./households { Profile }
import ./people
import ./placing { Request }
import ./plans { Plan }
import ./proposals
import ./put_backs { Offer }
import ./reset
import ./roles { Role }
import ./state { BlockId, BlockName, Details }
import ./visits { News }

// ## Accounts

// Someone who has joined with a mailed code.
pub fn joined(name: Str) -> TestClient {
  since = checkpoint()
  _ = post_join(name, none)
  as_user(name).with_login(post_join(name, mailed_code(name, since)))
}

pub fn post_join(name: Str, code: Text?) -> Reply {
  anonymous().post_call(Server.account.join(name, "{name}@example.com", "a-password", code))
}

// Returns the code in the newest mail to them, which starts with that or with a link that ends in
// it.
pub fn mailed_code(name: Str, since: Checkpoint) -> Text {
  to_them: Text = "MAIL {name.lower_ascii()}@example.com"
  expect becomes_true(20s, () => not since.outgoing_calls(to_them).is_empty())
  line = copy last_as_reply(since.outgoing_calls(to_them)).body.lines()[0]
  Text(line.cut('#').1 else line)
}

// The settings in `play` add a coordinator, who is `signed_in("admin")`.
pub fn signed_in(name: Str) -> TestClient {
  signing_in = Server.account.sign_in("{name}@example.com", "a-password")
  as_user(name).with_login(anonymous().post_call(signing_in))
}

pub fn join_by_form(tab: BrowserTab, name: Str) {
  tab.click("Create an account")
  tab.type("Email", "{name}@example.com")
  tab.type("Name", name)
  tab.type("Password", "a-password")
  since = checkpoint()
  tab.click("Join")
  tab.type("Code", mailed_code(name, since))
  tab.click("Join")
}

pub fn sign_in_by_form(tab: BrowserTab, name: Str, password: Str) {
  tab.type("Email", "{name}@example.com")
  tab.type("Password", password)
  tab.click("Sign in")
}

// Returns someone whom the coordinator has invited, and their account's id.
pub fn invited(name: Str, role: Role = :resident) -> (TestClient, Text) {
  coordinator = signed_in("admin")
  expect link_works(invites(coordinator, name, role))
  (signed_in(name), id_of(coordinator, name))
}

// Returns the code in the link that they're mailed.
pub fn invites(staff: TestClient, name: Str, role: Role) -> Text {
  since = checkpoint()
  staff.send(Server.people.invite(name, "{name}@example.com", role))
  mailed_code(name, since)
}

pub fn link_works(code: Str) -> Bool {
  anonymous().post_call(Server.reset.set_password(code, "a-password")).status() == 200
}

pub fn id_of(staff: TestClient, name: Str) -> Text {
  everyone = staff.send(Server.people.list())
  copy (everyone.first_where(it => it.email == "{name}@example.com") else panic("not listed")).id
}

// ## The map

// Draws a block, and marks it as surveyed.
pub fn add_block(warden: TestClient, name: BlockName, column: Int, row: Int) -> BlockId {
  id = warden.send(Server.blocks.add(Square { column, row }, name))
  warden.send(Server.blocks.mark_surveyed(id, Seen.of([])))
  id
}

// Returns a warden who has drawn blocks 1 to 4 in a row, with no links.
pub fn with_four_blocks() -> TestClient {
  warden = signed_in("admin")
  for i in 0..4 {
    _ = add_block(warden, ["Taps", "Church", "Clinic", "Field"][i], i, 0)
  }

  warden
}

// ## Households

pub fn details_of(name: Str, block: Int, people: Int, beds: Int) -> Details {
  Details {
    name,
    block,
    people,
    beds,
    door: "The door of {name}",
    phone: "073 555 0142",
    needs: "",
  }
}

// Someone who has registered their household, and its id.
pub data Resident { client: TestClient, id: Text }

pub fn registered(name: Str, block: Int, people: Int, beds: Int) -> Resident {
  registers(joined(name), name, block, people, beds)
}

pub fn registers(client: TestClient, name: Str, block: Int, people: Int, beds: Int) -> Resident {
  client.send(Server.households.register(details_of(name, block, people, beds)))
  Resident { id: client.send(Server.account.me()).household_id else panic("it's saved"), client }
}

// The same, once the warden has confirmed them.
pub fn confirmed(warden: TestClient, name: Str, block: Int, people: Int, beds: Int) -> Resident {
  moves_in(warden, joined(name), name, block, people, beds)
}

// The same, for someone who has an account already.
pub fn moves_in(
  warden: TestClient,
  client: TestClient,
  name: Str,
  block: Int,
  people: Int,
  beds: Int,
) -> Resident {
  resident = registers(client, name, block, people, beds)
  confirms(warden, resident)
  resident
}

pub fn confirms(warden: TestClient, resident: Resident) {
  warden.send(Server.households.confirm(Seen.of(resident.profile())))
}

// A household with no account, for which the warden speaks.
pub fn at_door(warden: TestClient, name: Str, block: Int, people: Int, beds: Int) -> Resident {
  id = warden.send(Server.households.register_at_door(details_of(name, block, people, beds)))
  Resident { client: copy warden, id }
}

pub fn Resident.profile(self) -> Profile { @client.send(Server.households.to_edit(@id)) }

pub fn Resident.change(self, make_edit: fn(edit Details)) {
  was = @profile().details
  var details = copy was
  make_edit(edit details)
  _ = @client.send(Server.households.update(@id, Edit.of(was, details)))
}

// ## Arrangements

pub fn plan_of(resident: Resident) -> Plan { resident.client.send(Server.plans.of(resident.id)) }

// The terms of the newest arrangement between these two, as they are now.
pub fn terms_of(guest: Resident, host: Resident) -> Terms {
  entries = plan_of(guest).hosts
  copy (entries.last_where(it => it.terms.host?.id == host.id) else panic("none is shown")).terms
}

// Returns the request's terms.
pub fn asks(guest: Resident, host: Resident, beds: Int) -> Terms {
  guest.client.send(Server.arrangements.ask(guest.id, host.id, beds))
  terms_of(guest, host)
}

pub fn accepts(host: Resident, guest: Resident, beds: Int) {
  host.client.send(Server.arrangements.accept(Seen.of(terms_of(guest, host)), beds))
}

pub fn stays_with(guest: Resident, host: Resident, beds: Int) {
  _ = asks(guest, host, beds)
  accepts(host, guest, beds)
}

// The guests become that many people, and ask this host for all the beds that they're then short
// of.
pub fn grows_and_asks(guest: Resident, host: Resident, people: Int) {
  guest.change(it => it.people = people)
  _ = asks(guest, host, plan_of(guest).cover.without)
}

pub fn declines(host: Resident, guest: Resident) {
  host.client.send(Server.arrangements.decline(Seen.of(terms_of(guest, host))))
}

pub fn gives_back(guest: Resident, host: Resident, beds: Int) {
  guest.client.send(Server.arrangements.give_back(Seen.of(terms_of(guest, host)), beds))
}

pub fn offered(warden: TestClient) -> List<Offer> { warden.send(Server.put_backs.offers()) }

// Ends the newest arrangement between these two, which has to be a promise, and returns its offer.
pub fn ends(warden: TestClient, guest: Resident, host: Resident) -> Offer {
  terms = terms_of(guest, host)
  warden.send(Server.arrangements.end(Seen.of(terms)))
  copy (offered(warden).first_where(it => it.terms.id == terms.id) else panic("it has no button"))
}

pub fn puts_back(warden: TestClient, offer: Offer) {
  warden.send(Server.put_backs.put_back(Seen.of(offer)))
}

pub fn proposed(warden: TestClient) -> List<Request> {
  warden.send(Server.proposals.draw_up()).lines
    .map(it => Request { guest_id: it.guest.id, host_id: it.host.id, beds: it.beds })
}

// ## Settlements to start from

// Returns Ann, who is that many people in block 1, and Zanele, in block 2, who has promised her
// some of her spare beds.
pub fn with_a_promise(
  warden: TestClient,
  people: Int = 4,
  spare: Int = 4,
  promised: Int = 4,
) -> (Resident, Resident) {
  (ann, zanele) = (confirmed(warden, "ann", 1, people, 0), confirmed(warden, "zanele", 2, 1, spare))
  stays_with(ann, zanele, promised)
  (ann, zanele)
}

// Ann was six people, and is now four. Returns her and the two hosts who each promised her three
// beds.
pub fn with_two_too_many(warden: TestClient) -> (Resident, Resident, Resident) {
  ann = confirmed(warden, "ann", 1, 6, 0)
  (zanele, sipho) = (confirmed(warden, "zanele", 2, 1, 3), confirmed(warden, "sipho", 3, 1, 3))
  stays_with(ann, zanele, 3)
  stays_with(ann, sipho, 3)
  ann.change(it => it.people = 4)
  (ann, zanele, sipho)
}

// Gogo and Themba have no account, Zanele and Sipho could host them, and Ann asks for herself.
pub data RoundHomes {
  ann: Resident,
  gogo: Resident,
  themba: Resident,
  zanele: Resident,
  sipho: Resident,
}

// Zanele is the nearer host for Gogo, and the only one that Themba may ask.
pub fn with_two_to_match(warden: TestClient) -> RoundHomes {
  (gogo, themba) = (at_door(warden, "Gogo", 1, 2, 0), at_door(warden, "Themba", 3, 2, 0))
  (zanele, sipho) = (confirmed(warden, "zanele", 2, 1, 2), confirmed(warden, "sipho", 3, 1, 2))
  RoundHomes { ann: confirmed(warden, "ann", 1, 3, 0), gogo, themba, zanele, sipho }
}

// ## Mail and visits

pub const changed = "One of your arrangements has changed."

// Returns the first line of the mail that each of these gets because of `step`, or "" for none.
pub fn mail_for(names: [Str], step: fn()) -> List<Text> {
  wait(1m)
  since = checkpoint()
  step()
  wait(1m)
  names.map(name => {
    sent = since.outgoing_calls("MAIL {name}@example.com")
    expect sent.size <= 1
    if sent.is_empty() { "" } else { copy last_as_reply(sent).body.lines()[0] }
  })
}

pub fn names_to_visit(warden: TestClient) -> List<Text> {
  warden.send(Server.visits.list()).map(it => it.name)
}

pub fn news_for(warden: TestClient, home: Resident) -> Seen<News> {
  rows = warden.send(Server.visits.list())
  Seen.of(
    (rows.first_where(it => it.news.household_id == home.id) else panic("it isn't listed")).news
  )
}

pub fn tells(warden: TestClient, home: Resident) {
  warden.send(Server.visits.mark_told(news_for(warden, home)))
}

// ## Time

// Stops the server until that moment, and returns a warden who has signed in again.
pub fn skip_to(moment: Moment) -> TestClient {
  kill()
  wait(moment - Clock.now())
  start([])
  signed_in("admin")
}

// ## Screens

// Each row of the table, with a bar between its cells. If a screen has several, say which.
pub fn table_rows(tab: BrowserTab, width: Size, within: Str = "body") -> List<Text> {
  cells = tab.texts(css("{within} tbody td, {within} tbody th"))
  cells.chunks(width).map(row => row.join(" | "))
}
