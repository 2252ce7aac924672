// Plays random steps against the server and against a slow, plain model of the brief, and compares
// what every household is shown after each. The model shares no code with the server.
import calls { Seen }
import server/scenarios { TestClient }
import ./arrangements { accepts, asks, declines, plan_of }
import ./blocks { with_four_blocks }
import ./households { Resident, at_door }
import ./main { play }
import ./matching

type Block = Int where 1 <= it <= 4
type Home = Int where 0 <= it <= 3
type Count = Int where 1 <= it <= 3

type Step =
  | link(Block, Block)
  | unlink(Block, Block)
  | move(Home, Block)
  | offer(Home, Count)
  | ask(Home, Home, Count)
  | accept(Home, Home)
  | decline(Home, Home)

data Deal { guest: Int, host: Int, beds: Int, is_accepted: Bool = false, is_over: Bool = false }

// Each household has three people, and each pair of them makes at most one deal.
data Model {
  links: List<(Int, Int)> = [],
  block_of: List<Int> = [1, 2, 3, 4],
  beds: List<Int> = [3, 3, 3, 3],
  deals: List<Deal> = [],
}

fn Model.can_spread(self, from: Int, to: Int, hops: Int) -> Bool {
  from == to or (hops > 0 and @links.any(((a, b)) => a == from and @can_spread(b, to, hops - 1)))
}

fn Model.share_a_fire(self, a: Int, b: Int) -> Bool { @can_spread(@block_of[a], @block_of[b], 3) }

fn Model.free(self, host: Int) -> Int {
  @beds[host]
    - @deals.filter(it => it.host == host and it.is_accepted and not it.is_over).sum(it => it.beds)
}

fn Model.good_deals(self, guest: Int) -> List<Deal> {
  @deals.filter(it => it.guest == guest and not it.is_over and not @share_a_fire(guest, it.host))
}

fn Model.find(self, guest: Int, host: Int) -> Size? {
  @deals.find_where(it => it.guest == guest and it.host == host)
}

// How many beds the guest could ask this host for, if they have no deal yet.
fn Model.room(self, guest: Int, host: Int) -> Int {
  if @share_a_fire(guest, host) { return 0 }
  min(@free(host), max(0, 3 - @good_deals(guest).sum(it => it.beds)))
}

// Takes the step on both, and checks that the server refuses just what the model does.
fn Model.take_step(edit self, warden: TestClient, homes: [Resident], step: Step) {
  match step {
    :link(a, b) => {
      expect (warden.send(Server.blocks.link(a, b)) fails _) == (a == b)
      if not @links.has((a, b)) { @links.extend([(Int(a), Int(b)), (Int(b), Int(a))]) }
    }
    :unlink(a, b) => {
      warden.send(Server.blocks.unlink(a, b))
      @links.retain(it => it != (a, b) and it != (b, a))
    }
    :move(home, block) => {
      homes[home].change(it => it.block = block)
      @block_of[home] = block
    }
    :offer(home, beds) => {
      is_allowed = beds >= @beds[home] - @free(home)
      expect (homes[home].change(it => it.beds = beds) fails _) != is_allowed
      if is_allowed { @beds[home] = beds }
    }
    :ask(guest, host, beds) => @ask(homes, guest, host, beds)
    :accept(guest, host) => @accept(homes, guest, host)
    :decline(guest, host) => {
      at = @find(guest, host) else return
      expect (declines(homes[host], homes[guest]) fails _) == @deals[at].is_over
      @deals[at].is_over = true
    }
  }
}

fn Model.ask(edit self, homes: [Resident], guest: Int, host: Int, beds: Int) {
  if @find(guest, host) is not none { return }
  is_allowed = beds <= @room(guest, host)
  expect (asks(homes[guest], homes[host], beds) fails _) != is_allowed
  if is_allowed { @deals.push(Deal { guest, host, beds }) }
}

fn Model.accept(edit self, homes: [Resident], guest: Int, host: Int) {
  at = @find(guest, host) else return
  Deal { beds, is_accepted, is_over, .. } = @deals[at]
  is_allowed =
    not is_over and not @share_a_fire(guest, host) and (is_accepted or beds <= @free(host))
  expect (accepts(homes[host], homes[guest], beds) fails _) != is_allowed
  if is_allowed { @deals[at].is_accepted = true }
}

fn Model.compare(self, homes: [Resident], guest: Int) {
  plan = plan_of(homes[guest])
  expect plan.cover.safe
    == min(3, @good_deals(guest).filter(it => it.is_accepted).sum(it => it.beds))
  found = homes[guest].client.send(Server.matching.search(homes[guest].id, "", 30)).best
  for host, home in homes {
    offered = found.first_where(it => it.id == home.id)?.beds else 0
    if @find(guest, host) is some(at) {
      entry =
        plan.hosts.first_where(it => it.terms.host?.id == home.id) else panic("it isn't shown")
      deal = @deals[at]
      expect entry.concerns.has(:same_cluster) == (not deal.is_over and @share_a_fire(guest, host))
      expect offered == if deal.is_accepted and not deal.is_over { @room(guest, host) } else { 0 }
    } else {
      expect offered == @room(guest, host)
    }
  }
}

// These give the random steps some deals to work on.
const opening: List<Step> = [
  :ask(0, 1, 2), :ask(2, 1, 2), :ask(1, 3, 3), :ask(3, 0, 1), :accept(1, 3), :accept(3, 0),
]

test "the server agrees with a plain model" (steps: [Step; 14]) with scenarios {
  set_time_limit(5m)
  play(() => {
    warden = with_four_blocks()
    homes = [1, 2, 3, 4].map(block => at_door(warden, "home {block}", block, 3, 3))
    var model = Model {}
    for step in opening { model.take_step(warden, homes, step) }
    for step in steps {
      model.take_step(warden, homes, step)
      for guest in 0..homes.size { model.compare(homes, guest) }
    }
  })
}
