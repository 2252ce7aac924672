// Plays random steps, by random people, against the server and against plain_model.tests. After
// each, it compares what was refused, who was mailed, and what each household and a warden is
// shown.
import calls { Edit, ExportCall, Seen }
import server/scenarios { TestClient, checkpoint, wait }
import ./arrangements { Terms }
import ./blocks
import ./helpers { invited, proposed, signed_in, skip_to, with_four_blocks }
import ./households { Profile }
import ./main { play }
import ./matching
import ./placing { Request }
import ./plain_model { Deal, Home, Model, Person }
import ./plans { ContactDetails, Entry }
import ./proposals
import ./put_backs { Offer }
import ./review { Concern }
import ./rounds
import ./state { Details }
import ./survey { Tally }
import ./visits { News }

// Ann and Bo are residents, and Wes is a warden with a household of his own. The other two
// households have no account.
type Slot = ann | bo | wes | gogo | oupa

// Half of the steps are taken by whoever has the right to, and the rest by a fixed person.
type Actor = rightful | other(Account)
type Account = ann | bo | wes | admin

type Block = Int where 1 <= it <= 4
type Count = Int where 1 <= it <= 4
type Beds = Int where 0 <= it <= 5
type Pick = Int where 0 <= it <= 7  // any of the eight newest deals
type Which = first | newest         // of the deals between one guest and one host

// Sums of these fall on each time limit, and a day short of it.
table Wait         | days: Int {
  a_day            | 1
  under_a_week     | 6
  under_a_month    | 29
  under_six_months | 179
}

type Step =
  | link(Actor, Block, Block)
  | unlink(Actor, Block, Block)
  | move(Actor, Slot, Block)
  | rename(Actor, Slot, Count)
  | new_door(Actor, Slot, Count)
  | new_phone(Actor, Slot, Count)
  | resize(Actor, Slot, Count)
  | offer(Actor, Slot, Beds)
  | register(Slot, Block)
  | confirm(Actor, Slot)
  | remove(Actor, Slot)
  | ask(Actor, Slot, Slot, Count)
  | answer(Which, guest: Slot, host: Slot, Answer)  // by whoever has the right to
  | answer_any(Actor, Pick, Answer)
  | round(Actor, looks_first: Bool)
  | mark_told(Actor, Slot, looks_first: Bool)
  | wait(Wait)

// Two households that are drawn at random seldom have a deal, so a random step uses `answer_any`.
type RandomStep = Step where it is not :answer(_, _, _, _)

type Answer = accept(Count) | close_unneeded | decline | cancel | give_back(Count) | end | put_back

// `clients` and `people` are by Account, `last_known` is by Slot, and `slots` is by household id.
// The last two outlast a removal.
data Game {
  clients: List<TestClient>,
  people: List<Person>,
  last_known: List<Home>,
  slots: Map<Text, Slot> = Map(),
  last_sender: Int = 0,
  news_shown: Map<Text, News> = Map(),
  requests_shown: List<Request> = [],
  model: Model = Model {},
}

fn Game.new() -> Game {
  _ = with_four_blocks()
  ids = [invited("ann").1, invited("bo").1, invited("wes", :warden).1, "the coordinator"]
  Game {
    clients: Account.all.map(it => signed_in(it.name)),
    people: Account.all.map(it => Person { id: ids[Int(it)], is_warden: it is :wes | :admin }),
    last_known: Slot.all.map(it => {
      has_account = it is :ann | :bo | :wes
      Home {
        id: if has_account { ids[Int(it)] } else { "" },
        name: it.name,
        block: 1,
        people: 2 + Int(it) % 3,
        beds: 4,
        door: "The door of {it.name}",
        phone: "",
        has_account,
        is_confirmed: it is not (:ann | :bo),
      }
    }),
  }
}

fn details(home: Home) -> Details {
  Home { name, block, people, beds, door, phone, .. } = home
  Details { name, block, people, beds, door, phone, needs: "The needs of {name}" }
}

fn profile(home: Home) -> Profile {
  Profile {
    id: home.id,
    details: details(home),
    has_account: home.has_account,
    is_confirmed: home.is_confirmed,
    last_confirmed: home.last_confirmed,
  }
}

fn Game.home(self, slot: Slot) -> Home {
  copy (@model.homes.get(@last_known[Int(slot)].id) else @last_known[Int(slot)])
}

// Returns its position in the model's list.
fn Game.find_deal(self, which: Which, guest: Slot, host: Slot) -> Int {
  pairs = @model.deals.map(it => (@slots[it.guest.id], @slots[it.host.id]))
  at = match which {
    :first => pairs.find((guest, host))
    :newest => pairs.find_last_where(it => it == (guest, host))
  }

  at else panic("{guest.name} hasn't asked {host.name}")
}

// The Account that takes a step for this household. If there's no such account, Wes does.
fn Game.who(self, actor: Actor, household_id: Str = "") -> Int {
  if actor is :other(account) { return Int(account) }
  @people.find_where(it => it.id == household_id) else Int(Account.wes)
}

fn Game.warden(self) -> TestClient { copy @clients[Int(Account.wes)] }

// ## Taking a step

// A refusal has to be the route's own. A 500 would mean that only a rule had stopped it.
fn Game.is_accepted<T: Owned>(edit self, who: Int, call: ExportCall<T>) -> Bool {
  @last_sender = who
  status = @clients[who].post_call(call).status()
  expect status is 200 | 400 | 403 | 404 | 422
  status == 200
}

fn Game.take_step(edit self, step: Step) {
  @model.step += 1
  match step {
    :link(actor, a, b) => {
      who = @who(actor)
      expect @is_accepted(who, Server.blocks.link(a, b)) == @model.link(@people[who], a, b)
    }
    :unlink(actor, a, b) => {
      who = @who(actor)
      expect @is_accepted(who, Server.blocks.unlink(a, b)) == @model.unlink(@people[who], a, b)
    }
    :move(actor, slot, block) => @update(actor, slot, Home { ..@home(slot), block })
    :rename(actor, slot, number) =>
      @update(actor, slot, Home { ..@home(slot), name: "{slot.name} {number}" })
    :new_door(actor, slot, number) =>
      @update(actor, slot, Home { ..@home(slot), door: "Door {number} of {slot.name}" })
    :new_phone(actor, slot, number) =>
      @update(actor, slot, Home { ..@home(slot), phone: "073 555 01{Int(slot)}{number}" })
    :resize(actor, slot, people) => @update(actor, slot, Home { ..@home(slot), people })
    :offer(actor, slot, beds) => @update(actor, slot, Home { ..@home(slot), beds })
    :register(slot, block) => @register(slot, block)
    :confirm(actor, slot) => {
      (who, home) = (@who(actor), @home(slot))
      call = Server.households.confirm(Seen.of(profile(home)))
      expect @is_accepted(who, call) == @model.confirm(@people[who], home.id)
    }
    :remove(actor, slot) => {
      home = @home(slot)
      (who, call) =
        (@who(actor, household_id: home.id), Server.households.remove(Seen.of(profile(home))))
      expect @is_accepted(who, call) == @model.remove(@people[who], home.id)
    }
    :ask(actor, guest, host, beds) => @ask(actor, @home(guest).id, @home(host).id, beds)
    :answer(which, guest, host, answer) =>
      @answer(:rightful, @find_deal(which, guest, host), answer)
    :answer_any(actor, pick, answer) =>
      @answer(actor, @model.deals.size - 1 - pick % @model.deals.size, answer)
    :round(actor, looks_first) => @send_round(actor, looks_first)
    :mark_told(actor, slot, looks_first) => @mark_told(actor, @home(slot).id, looks_first)
    :wait(time) => {
      _ = skip_to(Clock.now() + 24h * time.days)
      @clients = Account.all.map(it => signed_in(it.name))
      @model.today += time.days
    }
  }
}

fn Game.update(edit self, actor: Actor, slot: Slot, home: Home) {
  who = @who(actor, household_id: home.id)
  call = Server.households.update(home.id, Edit.of(details(@home(slot)), details(home)))
  expect @is_accepted(who, call) == @model.update(@people[who], home)
}

// One with an account comes back under the same id, and any other as a stranger.
fn Game.register(edit self, slot: Slot, block: Int) {
  var home = Home { ..@last_known[Int(slot)], block }
  is_new = not @model.homes.has(home.id)
  if home.has_account {
    expect @is_accepted(Int(slot), Server.households.register(details(home))) == is_new
  } else if is_new {
    home.id = @warden().send(Server.households.register_at_door(details(home)))
  }

  if is_new {
    @model.homes[home.id] = home
    @last_known[Int(slot)] = home
    @slots[home.id] = slot
  }
}

fn Game.ask(edit self, actor: Actor, guest_id: Text, host_id: Text, beds: Int) {
  who = @who(actor, household_id: guest_id)
  is_allowed = @model.ask(@people[who], guest_id, host_id, beds)
  expect @is_accepted(who, Server.arrangements.ask(guest_id, host_id, beds)) == is_allowed
  if not is_allowed { return }

  ids = @warden().send(Server.survey.all_arrangements()).map(it => copy it.terms.id)
  [id] = ids.filter(id => not @model.deals.any(it => it.id == id)) else panic("it adds just one")
  @model.deals[@model.deals.size - 1].id = id
}

fn Game.send_round(edit self, actor: Actor, looks_first: Bool) {
  if looks_first { @requests_shown = proposed(@warden()) }
  (who, call) = (@who(actor), Server.rounds.send(@requests_shown))
  if not @people[who].is_warden {
    expect not @is_accepted(who, call)
    return
  }

  @last_sender = who
  skipped = @clients[who].send(call).map(it => it.position)
  saved = @warden().send(Server.survey.all_arrangements()).map(it => copy it.terms)
  for position, request in copy @requests_shown {
    Request { guest_id, host_id, beds } = request
    expect @model.ask_in_round(guest_id, host_id, beds) != skipped.has(position)
    if skipped.has(position) { continue }

    [terms] = saved.filter(
      it => it.status is :asked and it.guest?.id == guest_id and it.host?.id == host_id
    ) else panic("just one is waiting")
    @model.deals[@model.deals.size - 1].id = terms.id
  }
}

fn Game.answer(edit self, actor: Actor, at: Int, answer: Answer) {
  deal = copy @model.deals[at]
  seen = Seen.of(@model.terms(deal))
  who = @who(actor, household_id: match answer {
    :accept(_) | :close_unneeded | :decline => deal.host.id
    :cancel | :give_back(_) => deal.guest.id
    :end | :put_back => ""
  })

  person = copy @people[who]
  (call, is_allowed) = match answer {
    :accept(beds) => (Server.arrangements.accept(seen, beds), @model.accept(person, at, beds))
    :close_unneeded => (Server.arrangements.close_unneeded(seen), @model.close_unneeded(person, at))
    :decline => (Server.arrangements.decline(seen), @model.decline(person, at))
    :cancel => (Server.arrangements.cancel(seen), @model.cancel(person, at))
    :give_back(beds) =>
      (Server.arrangements.give_back(seen, beds), @model.give_back(person, at, beds))
    :end => (Server.arrangements.end(seen), @model.end(person, at))
    :put_back =>
      (Server.put_backs.put_back(Seen.of(@offer_for(seen.value))), @model.put_back(person, at))
  }

  expect @is_accepted(who, call) == is_allowed
}

// One is made up for an arrangement that has no button.
fn Game.offer_for(self, terms: Terms) -> Offer {
  offers = @warden().send(Server.put_backs.offers())
  made_up = Offer { terms, ended_at: Moment.epoch(), lapsing: 0 }
  copy (offers.first_where(it => it.terms.id == terms.id) else made_up)
}

fn Game.mark_told(edit self, actor: Actor, id: Text, looks_first: Bool) {
  if looks_first {
    rows = @warden().send(Server.visits.list())
    @news_shown = Map.of(rows, it => (it.news.household_id, it.news))
    @model.look_at_visits()
  }

  made_up = News { household_id: id, number: 0, at: Moment.epoch() }
  (who, news) = (@who(actor), copy (@news_shown.get(id) else made_up))
  expect @is_accepted(who, Server.visits.mark_told(Seen.of(news)))
    == @model.mark_told(@people[who], id)
}

// Nobody is mailed about what they've done themselves. The model has no allowance of mail, so a
// game has to be too short to send anyone over 30 of a kind.
fn Game.take_step_and_compare_mail(edit self, step: Step) {
  since = checkpoint()
  @model.mailed.clear()
  @take_step(step)
  wait(5s)
  for who, person in @people {
    is_due = @model.mailed.has(person.id) and who != @last_sender
    expect since.outgoing_calls("MAIL {Account.all[who].name}@example.com").is_empty() != is_due
  }
}

// ## Comparing what's shown

fn Game.compare_plan(self, home: Home) {
  who = @who(:rightful, household_id: home.id)
  (plan, model) = (@clients[who].send(Server.plans.of(home.id)), @model)
  itself = Person { id: home.id, is_warden: false }
  expect plan.profile == profile(home) and plan.cover == model.cover(home)

  deals = model.shown_deals()
  expect plan.hosts.map(Shown.of).sorted_by(it => it.terms.id[..])
    == deals.filter(it => it.guest.id == home.id).map(it => @shown(it, @host_contact(itself, it)))
  expect plan.guests.map(Shown.of).sorted_by(it => it.terms.id[..])
    == deals
      .filter(it => it.host.id == home.id)
      .map(it => @shown(it, @contact(itself, it.guest.id)))

  // A warden has the same sheet to print, and every host's door and phone on the screen.
  for_warden = @warden().send(Server.plans.of(home.id))
  expect (for_warden.hosts + for_warden.guests).map(Shown.of)
    == (plan.hosts + plan.guests).map(Shown.of)
  for (reader, entries) in [(who, plan.hosts), (Int(Account.wes), for_warden.hosts)] {
    expect entries
        .sorted_by(it => it.terms.id[..])
        .map(it => if it.contact is none { it.unshared } else { it.contact })
      == deals.filter(it => it.guest.id == home.id).map(it => @host_contact(@people[reader], it))
  }

  found = @clients[who].send(Server.matching.search(home.id, "", 30))
  rooms = model.homes.keys().map(id => (id, model.room(home.id, id))).filter(it => it.1 > 0)
  expect found.best.map(it => (it.id, it.beds)).sorted() == rooms.sorted()
    and found.total == rooms.size
  for host in found.best {
    expect host.unasked == min(model.unasked(host.id), plan.cover.without)
  }

  expect found.best
    == found.best.sorted_by(it => (-it.unasked, -it.beds, (it.block - home.block).abs()))
}

// An Entry without its time, which the model doesn't know.
data Shown { terms: Terms, concerns: List<Concern>, contact: ContactDetails?, awaits_warden: Bool }

fn Shown.of(entry: Entry) -> Shown {
  Shown {
    terms: entry.terms,
    concerns: entry.concerns,
    contact: entry.contact,
    awaits_warden: entry.awaits_warden,
  }
}

fn Game.shown(self, deal: Deal, contact: ContactDetails?) -> Shown {
  awaits_warden = deal.is_open() and not @model.are_confirmed(deal)
  Shown { terms: @model.terms(deal), concerns: @model.flags(deal), contact, awaits_warden }
}

fn Game.contact(self, who: Person, id: Str) -> ContactDetails? {
  Details { door, phone, needs, .. } = details(try @model.homes.get(id))
  if not @model.may_see_door(who, id) { return none }
  ContactDetails { door, phone, needs: if @model.may_see_needs(who, id) { needs } else { "" } }
}

fn Game.host_contact(self, who: Person, deal: Deal) -> ContactDetails? {
  @contact(who, deal.host.id).map(it => ContactDetails { ..it, needs: "" })
}

fn Game.compare_survey(self) {
  (warden, model) = (@warden(), @model)
  expect warden.send(Server.survey.all_arrangements())
      .map(Shown.of)
      .sorted_by(it => it.terms.id[..])
    == model.shown_deals().map(it => @shown(it, none))
  expect warden.send(Server.put_backs.offers()).map(it => (it.terms, it.lapsing))
    == model.shown_deals()
      .filter(it => model.has_put_back_button(it))
      .map(it => (model.terms(it), model.lapsing_if_put_back(it)))
  expect warden.send(Server.survey.all_households()).sorted_by(it => it.id[..])
    == model.homes.values().map(it => model.row(it)).sorted_by(it => it.id[..])

  overview = warden.send(Server.survey.overview())
  confirmed = model.homes.values().filter(it => it.is_confirmed)
  expect overview.flagged.total == model.deals.count(it => not model.flags(it).is_empty())
  expect overview.uncovered.total == confirmed.count(it => model.cover(it).safe < it.people)
  expect overview.to_visit.first.map(it => it.news.household_id) == model.to_visit()
  expect overview.with_surplus.map(it => it.id).sorted()
    == model.homes.keys().filter(id => model.cover(model.homes[id]).surplus > 0).sorted()
  expect overview.newcomers.total == model.homes.size - confirmed.size
  expect overview.tallies == [1, 2, 3, 4].map(block => {
    here = confirmed.filter(it => it.block == block)
    Tally {
      block,
      households: here.size,
      people: here.sum(it => it.people),
      safe: here.sum(it => model.cover(it).safe),
      beds_free: here.sum(it => it.beds - model.promised(it.id)),
    }
  })
}

fn Game.compare_visits(self) {
  rows = @warden().send(Server.visits.list())
  expect rows.map(it => it.news.household_id) == @model.to_visit()
  for row in rows {
    Details { name, block, door, phone, .. } = details(@model.homes[row.news.household_id])
    expect (row.name, row.block, row.door, row.phone) == (name, block, door, phone)
    expect row.has_warning == @model.errands[row.news.household_id].is_urgent
    expect row.news.at == @warden().send(Server.plans.of(row.news.household_id)).news_at
  }
}

// Every line has to be one that the model would send, and together they place as many as it could.
fn Game.compare_proposal(self) {
  (proposal, ids) = (@warden().send(Server.proposals.draw_up()), @model.homes.keys())
  var later = copy @model
  for line in proposal.lines {
    expect later.ask_in_round(line.guest.id, line.host.id, line.beds)
  }

  pairs = ids.flat_map(guest => ids.map(host => (copy guest, copy host)))
  expect proposal.placed == proposal.lines.sum(it => Int(it.beds))
  expect proposal.placed == @model.most_placed(pairs)
  expect proposal.short.map(it => (it.household.id, it.people)).sorted()
    == ids.map(id => (id, later.need_in_round(id))).filter(it => it.1 > 0).sorted()
}

fn Game.compare_roll_call(self, block: Int) {
  roll = @warden().send(Server.survey.roll_call(block))
  at_risk = @model.homes.values()
    .filter(it => @model.can_spread(block, it.block))
    .sorted_by(it => it.name[..])
  expect roll.map(it => it.household) == at_risk.map(it => @model.row(it))
  for line in roll {
    stays = @model.good_deals(line.household.id, :accepted).sorted_by(it => it.id[..])
    expect line.contact == @contact(@people[Int(Account.wes)], line.household.id)
    expect line.hosts.map(Shown.of).sorted_by(it => it.terms.id[..])
      == stays.map(it => @shown(it, @host_contact(@people[Int(Account.wes)], it)))
  }
}

// These give the random steps something to work on: promises and requests, in both directions
// between Ann and Bo, and more asked of Gogo than she has room for.
const opening: List<Step> = [
  :register(:ann, 1),
  :register(:bo, 2),
  :register(:wes, 3),
  :register(:gogo, 4),
  :register(:oupa, 1),
  :confirm(:rightful, :ann),
  :confirm(:rightful, :bo),
  :ask(:rightful, :ann, :bo, 1),
  :answer(:newest, :ann, :bo, :accept(1)),
  :ask(:rightful, :wes, :gogo, 3),
  :answer(:newest, :wes, :gogo, :accept(2)),
  :ask(:rightful, :oupa, :gogo, 2),
  :ask(:rightful, :bo, :gogo, 1),
  :ask(:rightful, :bo, :ann, 2),
]

fn compare_with_model(set_up: [Step], steps: [Step]) {
  play(() => {
    var game = Game()
    for step in set_up {
      game.take_step(step)
      wait(1s)
    }

    wait(5s)
    for number, step in steps {
      game.take_step_and_compare_mail(step)
      for home in game.model.homes.values() { game.compare_plan(home) }
      game.compare_survey()
      game.compare_visits()
      game.compare_proposal()
      game.compare_roll_call(1 + number % 4)
    }
  })
}

test "the server agrees with a plain model" (steps: [RandomStep; 24]) with scenarios {
  set_time_limit(5m)
  compare_with_model(opening, steps)
}

// Random steps seldom get this far: Gogo is full, Wes has fewer people than beds, and Oupa has
// asked Wes three times.
const to_the_limits: List<Step> = [
  :ask(:rightful, :oupa, :wes, 1),
  :answer(:newest, :oupa, :wes, :cancel),
  :ask(:rightful, :oupa, :wes, 1),
  :answer(:newest, :oupa, :wes, :cancel),
  :ask(:rightful, :oupa, :wes, 1),
  :answer(:newest, :oupa, :wes, :accept(1)),
  :answer(:first, :oupa, :gogo, :accept(2)),
  :resize(:rightful, :oupa, 4),
  :resize(:rightful, :wes, 1),
]

test "the server agrees with a plain model at each limit" (steps: [RandomStep; 12]) with scenarios {
  set_time_limit(5m)
  confirming_again: List<Step> = [
    :answer(:first, :oupa, :gogo, :accept(2)),
    :answer(:first, :wes, :gogo, :accept(2)),
    :answer(:first, :oupa, :gogo, :accept(1)),
    :answer(:first, :wes, :gogo, :accept(1)),
  ]
  compare_with_model(opening + to_the_limits, steps + confirming_again)
}

// Random steps seldom take anyone off the list of visits, and then it hides who would join it. So
// here both households without an account have been told, and have arrangements on each side.
const all_told: List<Step> = [
  :resize(:rightful, :gogo, 4),
  :ask(:rightful, :gogo, :oupa, 2),
  :answer(:newest, :gogo, :oupa, :accept(2)),
  :ask(:rightful, :gogo, :bo, 1),
  :answer(:newest, :gogo, :bo, :accept(1)),
  :mark_told(:rightful, :gogo, true),
  :mark_told(:rightful, :oupa, true),
]

test "the server agrees with a plain model on whom to visit" (steps: [RandomStep; 4])
    with scenarios {
  set_time_limit(5m)
  joining_and_parting: List<Step> = [
    :link(:rightful, 1, 4), :mark_told(:rightful, :gogo, true), :unlink(:rightful, 1, 4),
  ]
  compare_with_model(opening + all_told, steps + joining_and_parting)
}

// Random steps seldom leave a surplus. Here Gogo, who has no account, and Ann each have one, from
// promises that are a day short of being overdue.
const too_many_beds: List<Step> = [
  :resize(:rightful, :ann, 4),
  :ask(:rightful, :ann, :wes, 3), :answer(:newest, :ann, :wes, :accept(3)),
  :resize(:rightful, :ann, 2), :resize(:rightful, :gogo, 1), :wait(:under_six_months),
]

table Giver    | guest: Slot | host: Slot {
  ann_to_wes   | :ann        | :wes
  gogo_to_bo   | :gogo       | :bo
  gogo_to_oupa | :gogo       | :oupa
}

test "the server agrees with a plain model on beds that are given back" (
  steps: [RandomStep; 3],
  gifts: [(Giver, Count); 4],
) with scenarios {
  set_time_limit(5m)
  giving_back =
    gifts.map(((giver, beds)) => Step.answer(:first, giver.guest, giver.host, :give_back(beds)))
  compare_with_model(opening + all_told + too_many_beds, steps + giving_back + [:wait(:a_day)])
}

// Random steps seldom move a household out of an unsafe arrangement. Here Ann and Bo both have, and
// neither is confirmed again until the end.
const moved_apart: List<Step> = [
  :link(:rightful, 1, 2), :move(:rightful, :ann, 3), :move(:rightful, :bo, 4),
]

test "the server agrees with a plain model on moves that aren't confirmed" (steps: [RandomStep; 4])
    with scenarios {
  set_time_limit(5m)
  confirming: List<Step> = [:confirm(:rightful, :bo), :confirm(:rightful, :ann)]
  compare_with_model(opening + all_told + moved_apart, steps + confirming)
}

// Gogo has promised two of her four beds, and Oupa and Bo are waiting for hers.
test "the server agrees with a plain model on requests that lapse" (
  steps: [RandomStep; 3],
  beds: Beds,
) with scenarios {
  set_time_limit(5m)
  filling_up: List<Step> = [:offer(:rightful, :gogo, beds), :answer(:first, :bo, :gogo, :accept(1))]
  compare_with_model(opening + all_told, filling_up + steps)
}

// A round is sent and its requests are cancelled, which leaves the same lines to be sent again once
// the random steps have changed what's allowed.
const round_undone: List<Step> = [
  :resize(:rightful, :oupa, 4), :round(:rightful, true),
  :answer(:newest, :oupa, :bo, :cancel), :answer(:newest, :gogo, :wes, :cancel),
]

test "the server agrees with a plain model on a round that's out of date" (steps: [RandomStep; 4])
    with scenarios {
  set_time_limit(5m)
  sending: List<Step> = [:round(:rightful, false), :round(:rightful, true)]
  compare_with_model(opening + round_undone, steps + sending)
}

// Random steps seldom put a promise back. Here all four have been ended, and Gogo would be left
// full by hers while others wait. Every recent deal is tried once the random steps are over.
const all_ended: List<Step> = [
  :answer(:first, :gogo, :bo, :end), :answer(:first, :gogo, :oupa, :end),
  :answer(:first, :wes, :gogo, :end), :answer(:first, :ann, :bo, :end),
  :offer(:rightful, :gogo, 2),
  :mark_told(:rightful, :gogo, true), :mark_told(:rightful, :oupa, true),
]

test "the server agrees with a plain model on promises that are put back" (steps: [RandomStep; 4])
    with scenarios {
  set_time_limit(5m)
  putting_back = List.filled_by(8, pick => Step.answer_any(:rightful, pick, :put_back))
  compare_with_model(opening + all_told + all_ended, steps + putting_back)
}

// Random steps seldom leave two arrangements open between one pair. Here Gogo has promised Wes two
// beds, and has been asked for one more.
const asked_again: List<Step> = [:ask(:rightful, :wes, :gogo, 1)]

fn between_wes_and_gogo(answers: [(Which, Answer)]) -> List<Step> {
  answers.map(((which, answer)) => Step.answer(which, :wes, :gogo, answer))
}

test "the server agrees with a plain model on what comes between an ending and a put-back" (
  before: Answer?,
  after: [(Which, Answer); 3],
) with scenarios {
  set_time_limit(5m)
  var answers = List<(Which, Answer)>()
  if before is some(answer) { answers.push((:newest, answer)) }
  answers += [(:first, :end)]
    + after
    + [(:newest, :decline), (:first, :put_back), (:newest, :put_back)]
  compare_with_model(opening + asked_again, between_wes_and_gogo(answers))
}

test "the server agrees with a plain model on two promises from one host" (
  people: Count,
  answers: [(Which, Answer); 3],
) with scenarios {
  set_time_limit(5m)
  yeses: List<(Which, Answer)> = [(:newest, :accept(1)), (:first, :accept(2)), (:first, :accept(1))]
  closings: List<(Which, Answer)> = [(:newest, :close_unneeded), (:first, :close_unneeded)]
  steps = between_wes_and_gogo(answers + yeses + closings)
  compare_with_model(opening + asked_again, [:resize(:rightful, :wes, people)] + steps)
}
