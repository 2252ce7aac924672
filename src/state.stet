// What the server saves. rules.stet has the rules that every change has to follow, and
// access.stet says who may see and do what. The second line of parts has the changes.
part access, arrangement_rules, facts, lemmas, rules
part answering, asking, endings, giving_back, ledger, news, register, removal

import calls
import server/backend { User }
import server/members
import server/private_rows { Private }
import server/saved_state
import server/store
import ../share/grid { Square }
import ../share/phone_numbers
import ./clusters { Clusters }
import ./review { Cover }
import ./roles
import ./roles { Role }
import ./visible

// A form shows the message that follows each `where`.
pub type UserName = Text
  where not it.is_blank() and it.char_count() <= 100, "Enter a name of up to 100 characters."

pub type BlockName = Text
  where not it.is_blank() and it.char_count() <= 24, "Enter a name of up to 24 characters."

// Blocks are numbered in the order that they're added, and a number is never used again.
pub type BlockId = Int

// A warden marks a block as surveyed once all its links are recorded. The default is for blocks
// that were saved before there was a mark.
pub data Block { name: BlockName, square: Square, is_surveyed: Bool = true }

// Says that two blocks adjoin, with no road or open ground between them.
pub data Link { warden_id: Text, recorded_at: Moment }

pub type HouseholdName = Text
  where not it.is_blank() and it.char_count() <= 60, "Enter a name of up to 60 characters."

pub type People = Int where 1 <= it <= 30, "Enter a number from 1 to 30."
pub type Beds = Int where 0 <= it <= 30, "Enter a number from 0 to 30."

// What a warden vouches for by confirming a household.
pub data Identity { name: HouseholdName, block: BlockId }

// `beds` is how many other people it could shelter.
pub data Household {
  name: HouseholdName,
  block: BlockId,
  people: People,
  beds: Beds,
  has_account: Bool,
  is_confirmed: Bool,
  last_confirmed: Identity? = none,  // only while it waits to be confirmed again
}

// `last_confirmed_block` has only those that wait to be confirmed again.
pub data HouseholdIndexes {
  block: store.Index<BlockId>,
  last_confirmed_block: store.Index<BlockId>,
}

pub HouseholdIndexes is store.Indexes<Text, Household> {
  fn add_keys(edit self, _id: Text, household: Household) {
    @block.add(household.block)
    if not household.is_confirmed and household.last_confirmed is some(earlier) {
      @last_confirmed_block.add(earlier.block)
    }
  }
}

pub type Door = Text
  where not it.is_blank() and it.char_count() <= 200, "Say how to find it, in up to 200 characters."

pub type Phone = Text
  where it.is_empty() or phone_numbers.is_valid(it),
    "Enter a number like 073 555 0142, or leave it blank."

pub type Needs = Text where it.char_count() <= 300, "Keep this to 300 characters."

pub data Contact { door: Door, phone: Phone, needs: Needs }

// All that a household says about itself. It's saved as a Household and a Contact.
pub data Details {
  name: HouseholdName,
  block: BlockId,
  people: People,
  beds: Beds,
  door: Door,
  phone: Phone,
  needs: Needs,
}

pub type Status =
  | asked
  | accepted
  | declined   // The host said no.
  | withdrawn  // The host had said yes, and took it back.
  | cancelled  // by the guest
  | ended      // by a warden
  | left       // One of the households was removed.
  | lapsed     // The host ran out of beds before answering.
  | unneeded   // The host's other promises had a bed for each of the guests.

pub fn Status.is_open(self) -> Bool { self is :asked | :accepted }
pub fn Status.is_a_no(self) -> Bool { self is :declined | :withdrawn }

// How things stood when the guest asked, or when the host last said yes.
pub data Circumstances { guest_block: BlockId, host_block: BlockId, people: People }

pub fn Circumstances.new(guest: Household, host: Household) -> Circumstances {
  Circumstances { guest_block: guest.block, host_block: host.block, people: guest.people }
}

// What it takes to put back a promise that a warden has ended.
pub data Ending {
  promised_at: Moment,
  requests_made: Int,      // how often the guests had asked that host by then
  is_final: Bool = false,  // One of its households has been removed since.
  // how often the host had said no to them, which earlier releases didn't save
  noes_given: Int? = none,
}

// A request for beds, and what became of it.
pub data Arrangement {
  guest_id: Text,
  host_id: Text,
  beds: People,
  status: Status,
  changed_at: Moment,
  agreed: Circumstances,
  ending: Ending? = none,  // only on a promise that a warden has ended
}

// A request holds no beds until it's accepted.
fn Arrangement.beds_held(self) -> Int {
  claim if @status is :accepted { result == @beds } else { result == 0 }

  if @status is :accepted { @beds } else { 0 }
}

fn Arrangement.involves(self, household_id: Str) -> Bool {
  @guest_id == household_id or @host_id == household_id
}

spec fn Arrangement.waits_on(self, host_id: Str) -> Bool {
  @host_id == host_id and @status is :asked
}

// The first two are by the id of either household, and `waiting` is by the host's.
pub data ArrangementIndexes {
  household: store.Index<Text>,
  open: store.Index<Text>,
  waiting: store.Index<Text>,
}

pub ArrangementIndexes is store.Indexes<Text, Arrangement> {
  fn add_keys(edit self, _id: Text, arrangement: Arrangement) {
    @household.add(arrangement.guest_id)
    @household.add(arrangement.host_id)
    if arrangement.status.is_open() {
      @open.add(arrangement.guest_id)
      @open.add(arrangement.host_id)
    }

    if arrangement.status is :asked { @waiting.add(arrangement.host_id) }
  }
}

// News of its arrangements that a household without an account has yet to be told.
pub data Visit {
  since: Moment,           // when the first of it came
  has_warning: Bool,       // Some of it is that an arrangement is unsafe.
  news_number: Int,        // That of the latest. A number is never used again.
  latest: Moment? = none,  // when the latest came, which earlier releases didn't save
}

pub fn Visit.news_at(self) -> Moment { @latest else @since }

pub type State {
  pub names: store.Table<Text, UserName> = store.Table(),  // by account id
  pub blocks: store.Table<BlockId, Block> = store.Table(),
  pub links: store.Table<(BlockId, BlockId), Link> = store.Table(),  // with the lower id first
  pub last_block_id: BlockId = 0,

  // These are by household id, which is the account's id if it has one.
  households: store.Table<Text, Household, store.InMemory, HouseholdIndexes> = store.Table(),
  contacts: store.Table<Text, Private<Contact>> = store.Table(),

  arrangements: store.Table<Text, Arrangement, store.InMemory, ArrangementIndexes> = store.Table(),
  promised: store.Table<Text, Size> = store.Table(),  // the total of accepted beds, by host id

  visits: store.Table<Text, Visit> = store.Table(),  // by household id
  last_news_number: Int = 0,
}

pub State is store.Tables

// Clusters are never saved, so they can't fall behind the links.
pub fn State.clusters(self) -> Clusters {
  claim @has_clusters(result)

  Clusters(@links.all().keys())
}

pub const database = saved_state.Database<State>.new()

// People sign in with an email address that they've shown is theirs. Their session is in a cookie.
pub const store_options: saved_state.Options = saved_state.Options {
  members: members.Options {
    token_transport: :cookie,
    names: :confirmed_emails,
    top_role: Role.coordinator.rank(),  // so that one who leaves can be removed by another
  },
}
