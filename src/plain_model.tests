// A slow, plain model of SPEC.md and NOTES.md, which shares no logic with the server. model.tests
// compares the two. Each change returns whether it's allowed, and does nothing if it isn't.
import ./arrangements { Party, Terms }
import ./review { Concern, Cover }
import ./state { Identity, Status }
import ./survey { HouseholdRow, Standing }

pub data Person { id: Text, is_warden: Bool }

pub data Home {
  id: Text,
  name: Text,
  block: Int,
  people: Int,
  beds: Int,
  door: Text,
  phone: Text,
  has_account: Bool,
  is_confirmed: Bool,
  last_confirmed: Identity? = none,
}

// `guest` and `host` are the households as they were when it was last asked for or promised.
pub data Deal { id: Text, guest: Home, host: Home, beds: Int, status: Status, day: Int }

// A household that's to be visited, since this step of the game.
pub data Errand { step: Int, is_urgent: Bool = false, has_unseen_news: Bool = true }

// `mailed` has the households that have had news since it was last cleared. `undoable` has promises
// as they were just before a warden ended them.
pub data Model {
  links: List<(Int, Int)> = [],
  homes: Map<Text, Home> = Map(),
  deals: List<Deal> = [],
  undoable: List<Deal> = [],
  today: Int = 0,
  mailed: Set<Text> = Set(),
  errands: Map<Text, Errand> = Map(),
  step: Int = 0,
}

// ## Questions

pub fn Deal.is_open(self) -> Bool { @status is :asked | :accepted }
pub fn Deal.involves(self, id: Str) -> Bool { @guest.id == id or @host.id == id }

pub fn Model.can_spread(self, from: Int, to: Int, hops: Int = 3) -> Bool {
  from == to
    or (hops > 0 and @links.any(((a, b)) => a == from and @can_spread(b, to, hops: hops - 1)))
}

fn Model.share_a_fire(self, a: Str, b: Str) -> Bool {
  @homes.get(a) is some(one)
    and @homes.get(b) is some(other)
    and one.blocks().any(from => other.blocks().any(to => @can_spread(from, to)))
}

// The model never removes a block.
fn Home.blocks(self) -> List<Int> {
  if @last_confirmed is some(earlier) { [@block, earlier.block] } else { [@block] }
}

pub fn Model.is_unsafe(self, deal: Deal) -> Bool {
  deal.is_open() and @share_a_fire(deal.guest.id, deal.host.id)
}

pub fn Model.are_confirmed(self, deal: Deal) -> Bool {
  @homes[deal.guest.id].is_confirmed and @homes[deal.host.id].is_confirmed
}

pub fn Model.promised(self, host: Str) -> Int {
  @deals.filter(it => it.host.id == host and it.status is :accepted).sum(it => it.beds)
}

pub fn Model.unasked(self, host: Str) -> Int {
  waiting = @deals.filter(it => it.host.id == host and it.status is :asked)
  max(0, (@homes.get(host)?.beds else 0) - @promised(host) - waiting.sum(it => it.beds))
}

pub fn Model.good_deals(self, guest: Str, status: Status) -> List<Deal> {
  @deals.filter(it => it.guest.id == guest and it.status == status and not @is_unsafe(it))
}

pub fn Model.cover(self, home: Home) -> Cover {
  safe = min(home.people, @good_deals(home.id, :accepted).sum(it => it.beds))
  asked = min(home.people - safe, @good_deals(home.id, :asked).sum(it => it.beds))
  surplus = max(0, @good_deals(home.id, :accepted).sum(it => it.beds) - home.people)
  Cover { safe, asked, without: home.people - safe - asked, surplus }
}

pub fn Model.row(self, home: Home) -> HouseholdRow {
  Home { id, name, block, people, beds, is_confirmed, .. } = home
  Cover { safe, asked, surplus, .. } = @cover(home)
  standing: Standing = if not is_confirmed {
    :unconfirmed
  } else if safe == people {
    :covered
  } else if safe > 0 {
    :partly_covered
  } else if asked > 0 {
    :waiting
  } else {
    :no_arrangement
  }

  HouseholdRow { id, name, block, people, safe, surplus, beds, promised: @promised(id), standing }
}

// How many beds the guest could ask this host for.
pub fn Model.room(self, guest_id: Str, host_id: Str) -> Int {
  (some(guest), some(host)) = (@homes.get(guest_id), @homes.get(host_id)) else return 0
  theirs = @deals.filter(it => it.guest.id == guest_id and it.host.id == host_id)
  recent = theirs.filter(it => @today - it.day < 30)
  is_left_alone = theirs.any(it => it.status is :asked)
    or recent.any(it => it.status is :declined | :withdrawn)
    or recent.size >= 3
  if is_left_alone
      or not (guest.is_confirmed and host.is_confirmed)
      or @share_a_fire(guest_id, host_id) {
    return 0
  }

  min(host.beds - @promised(host_id), @cover(guest).without)
}

// How many people a round could ask for in this household's name.
pub fn Model.need_in_round(self, id: Str) -> Int {
  home = @homes.get(id) else return 0
  if home.is_confirmed and not home.has_account { @cover(home).without } else { 0 }
}

// The most people that a round could place, by trying every number of beds for each of these pairs.
pub fn Model.most_placed(self, pairs: [(Text, Text)]) -> Int {
  max_depth 100

  (guest, host) = pairs.first() else return 0
  var most = @most_placed(pairs[1..])
  for beds in 1..=4 {
    var later = copy self
    if later.ask_in_round(guest, host, beds) {
      most = max(most, beds + later.most_placed(pairs[1..]))
    }
  }

  most
}

pub fn Model.shown_deals(self) -> List<Deal> {
  @deals.filter(it => it.is_open() or @today - it.day < 30).sorted_by(it => it.id[..])
}

pub fn Model.has_put_back_button(self, deal: Deal) -> Bool {
  @undoable.any(it => it.id == deal.id) and @today - deal.day < 7
}

pub fn Model.lapsing_if_put_back(self, deal: Deal) -> Int {
  if @promised(deal.host.id) + deal.beds != @homes[deal.host.id].beds { return 0 }
  @deals.count(it => it.host.id == deal.host.id and it.status is :asked)
}

pub fn Model.terms(self, deal: Deal) -> Terms {
  Terms {
    id: deal.id,
    status: deal.status,
    beds: deal.beds,
    guest: @party(deal, deal.guest),
    host: @party(deal, deal.host),
    guest_people: if deal.is_open() { @homes[deal.guest.id].people } else { deal.guest.people },
  }
}

fn Model.party(self, deal: Deal, agreed: Home) -> Party? {
  home = try @homes.get(agreed.id)
  Party {
    id: home.id,
    name: home.name,
    block: if deal.is_open() { home.block } else { agreed.block },
  }
}

pub fn Model.flags(self, deal: Deal) -> List<Concern> {
  if not deal.is_open() { return [] }
  (guest, host, age) = (@homes[deal.guest.id], @homes[deal.host.id], @today - deal.day)
  Concern.all.filter(concern => match concern {
    :same_cluster => @is_unsafe(deal)
    :moved => (guest.block, host.block) != (deal.guest.block, deal.host.block)
    :size_changed => guest.people != deal.guest.people
    :unanswered => deal.status is :asked and age >= 7
    :overdue => deal.status is :accepted and age >= 180
  })
}

pub fn Model.may_see_needs(self, who: Person, id: Str) -> Bool {
  who.is_warden or @deals.any(it => it.is_open() and it.guest.id == id and it.host.id == who.id)
}

pub fn Model.may_see_door(self, who: Person, id: Str) -> Bool {
  @may_see_needs(who, id)
    or @deals.any(it => it.status is :accepted and it.host.id == id and it.guest.id == who.id)
}

fn Model.speaks_for(self, who: Person, id: Str) -> Bool {
  @homes.get(id) is some(home) and if home.has_account { who.id == id } else { who.is_warden }
}

pub fn Model.to_visit(self) -> List<Text> {
  by_wait = @errands.keys().sorted().sorted_by(id => @errands[id].step)
  by_wait.filter(id => @errands[id].is_urgent) + by_wait.filter(id => not @errands[id].is_urgent)
}

// ## Changes

fn Model.tell_both(edit self, deal: Deal, in_name_of: Str = "", is_urgent: Bool = false) {
  for id in [copy deal.guest.id, copy deal.host.id] {
    @mailed.add(id)
    if id != in_name_of and not @homes[id].has_account {
      edit errand = @errands.get_or_insert(id, Errand { step: @step })
      errand.has_unseen_news = true
      if is_urgent { errand.is_urgent = true }
    }
  }
}

pub fn Model.look_at_visits(edit self) {
  for _, edit errand in @errands { errand.has_unseen_news = false }
}

pub fn Model.mark_told(edit self, who: Person, id: Str) -> Bool {
  if not who.is_warden or @errands.get(id)?.has_unseen_news != false { return false }
  _ = @errands.swap_remove(id)
  true
}

pub fn Model.link(edit self, who: Person, a: Int, b: Int) -> Bool {
  if not who.is_warden or a == b { return false }
  were_apart = @deals.filter(it => not @is_unsafe(it))
  if not @links.has((a, b)) { @links.extend([(a, b), (b, a)]) }
  for deal in were_apart.filter(it => @is_unsafe(it)) { @tell_both(deal, is_urgent: true) }
  true
}

pub fn Model.unlink(edit self, who: Person, a: Int, b: Int) -> Bool {
  if not who.is_warden { return false }
  were_unsafe = @deals.filter(it => @is_unsafe(it))
  @links.retain(it => it != (a, b) and it != (b, a))
  for deal in were_unsafe.filter(it => not @is_unsafe(it)) { @tell_both(deal) }
  true
}

pub fn Model.update(edit self, who: Person, home: Home) -> Bool {
  if not @speaks_for(who, home.id) or home.beds < @promised(home.id) { return false }
  was = copy @homes[home.id]
  @homes[home.id] = home
  if not who.is_warden and (home.name, home.block) != (was.name, was.block) {
    @homes[home.id].is_confirmed = false
    if was.is_confirmed {
      @homes[home.id].last_confirmed = Identity { name: was.name, block: was.block }
    }
  }

  if home.beds != was.beds { @lapse_if_full(home.id) }
  for deal in @deals.filter(it => it.is_open() and it.involves(home.id)) {
    if home.block != was.block {
      @tell_both(deal, in_name_of: home.id, is_urgent: @is_unsafe(deal))
    } else if home.people != was.people and deal.guest.id == home.id {
      @tell_both(deal, in_name_of: home.id)
    } else if deal.host.id == home.id
        and deal.status is :accepted
        and (home.name, home.door, home.phone) != (was.name, was.door, was.phone) {
      @tell_both(deal, in_name_of: home.id)
    }
  }

  true
}

pub fn Model.confirm(edit self, who: Person, id: Str) -> Bool {
  if not who.is_warden or not @homes.has(id) { return false }
  were_unsafe = @deals.filter(it => @is_unsafe(it))
  @homes[id].is_confirmed = true
  @homes[id].last_confirmed = none
  @mailed.add(id)
  for deal in were_unsafe.filter(it => not @is_unsafe(it)) { @tell_both(deal) }
  true
}

pub fn Model.remove(edit self, who: Person, id: Str) -> Bool {
  if not (who.is_warden or who.id == id) or not @homes.has(id) { return false }
  for at in 0..@deals.size {
    if @deals[at].involves(id) { _ = @close(at, :left, is_allowed: true) }
  }

  @undoable.retain(it => not it.involves(id))
  _ = (@homes.swap_remove(id), @errands.swap_remove(id))
  true
}

// The server chooses the deal's id, which the caller fills in.
pub fn Model.ask(edit self, who: Person, guest: Str, host: Str, beds: Int) -> Bool {
  if not @speaks_for(who, guest) or beds > @room(guest, host) { return false }
  @undoable.retain(it => it.guest.id != guest or it.host.id != host)
  @deals.push(Deal {
    id: "",
    guest: @homes[guest],
    host: @homes[host],
    beds,
    status: :asked,
    day: @today,
  })

  @tell_both(copy @deals[@deals.size - 1], in_name_of: guest)
  true
}

pub fn Model.ask_in_round(edit self, guest: Str, host: Str, beds: Int) -> Bool {
  if beds > min(@need_in_round(guest), @unasked(host)) { return false }
  @ask(Person { id: "any warden", is_warden: true }, guest, host, beds)
}

pub fn Model.accept(edit self, who: Person, at: Int, beds: Int) -> Bool {
  deal = copy @deals[at]
  if not deal.is_open() or not @speaks_for(who, deal.host.id) { return false }
  (guest, host) = (copy @homes[deal.guest.id], copy @homes[deal.host.id])
  if not @are_confirmed(deal) { return false }
  if beds > guest.people - @promised_besides(deal) { return false }
  promised_to_others = @promised(host.id) - if deal.status is :accepted { deal.beds } else { 0 }
  if @is_unsafe(deal) or beds > deal.beds or promised_to_others + beds > host.beds { return false }

  @deals[at] = Deal { id: deal.id, guest, host, beds, status: :accepted, day: @today }
  @tell_both(deal, in_name_of: host.id)
  @lapse_if_full(host.id)
  true
}

fn Model.promised_besides(self, deal: Deal) -> Int {
  theirs = @deals.filter(it => it.guest.id == deal.guest.id and it.host.id == deal.host.id)
  theirs.filter(it => it.id != deal.id and it.status is :accepted).sum(it => it.beds)
}

pub fn Model.close_unneeded(edit self, who: Person, at: Int) -> Bool {
  deal = copy @deals[at]
  if not deal.is_open() or @promised_besides(deal) < @homes[deal.guest.id].people { return false }
  @close(at, :unneeded, is_allowed: @speaks_for(who, deal.host.id))
}

fn Model.lapse_if_full(edit self, host: Str) {
  is_full = @promised(host) == @homes[host].beds
  for at in 0..@deals.size {
    is_waiting = @deals[at].host.id == host and @deals[at].status is :asked
    _ = @close(at, :lapsed, is_allowed: is_full and is_waiting)
  }
}

pub fn Model.decline(edit self, who: Person, at: Int) -> Bool {
  status: Status = if @deals[at].status is :asked { :declined } else { :withdrawn }
  (guest, host) = (copy @deals[at].guest.id, copy @deals[at].host.id)
  if not @close(at, status, is_allowed: @speaks_for(who, host)) { return false }
  @undoable.retain(it => it.guest.id != guest or it.host.id != host)
  true
}

pub fn Model.cancel(edit self, who: Person, at: Int) -> Bool {
  @close(at, :cancelled, is_allowed: @speaks_for(who, @deals[at].guest.id))
}

pub fn Model.give_back(edit self, who: Person, at: Int, beds: Int) -> Bool {
  deal = copy @deals[at]
  if not @speaks_for(who, deal.guest.id)
      or not @good_deals(deal.guest.id, :accepted).has(deal)
      or beds > min(deal.beds, @cover(@homes[deal.guest.id]).surplus) {
    return false
  }

  if beds == deal.beds { return @cancel(who, at) }
  @deals[at].beds -= beds
  @tell_both(deal, in_name_of: deal.guest.id)
  true
}

pub fn Model.end(edit self, who: Person, at: Int) -> Bool {
  if who.is_warden and @deals[at].status is :accepted { @undoable.push(copy @deals[at]) }
  @close(at, :ended, is_allowed: who.is_warden)
}

pub fn Model.put_back(edit self, who: Person, at: Int) -> Bool {
  if not who.is_warden or not @has_put_back_button(@deals[at]) { return false }
  [deal] = @undoable.filter(it => it.id == @deals[at].id) else panic("it has a button")
  if not @are_confirmed(deal)
      or @is_unsafe(deal)
      or @promised(deal.host.id) + deal.beds > @homes[deal.host.id].beds {
    return false
  }

  @deals[at] = deal
  @undoable.retain(it => it.id != deal.id)
  @tell_both(deal)
  @lapse_if_full(deal.host.id)
  true
}

fn Model.close(edit self, at: Int, status: Status, is_allowed: Bool) -> Bool {
  if not is_allowed or not @deals[at].is_open() { return false }
  @deals[at] = Deal { ..@deals[at], status, day: @today }
  deal = copy @deals[at]
  @tell_both(deal, in_name_of: match status {
    :declined | :withdrawn | :lapsed | :unneeded => deal.host.id
    :cancelled => deal.guest.id
    else => ""
  })

  true
}
