// What the server saves. rules.stet has the rules that every change has to follow.
part rules

import server/members
import server/saved_state
import server/store
import ../share/grid { Square }
import ./clusters { Clusters }
import ./roles
import ./roles { Role }

// A form shows the message that follows each `where`.
pub type UserName = Text
  where not it.is_blank() and it.char_count() <= 100, "Enter a name of up to 100 characters."

pub type BlockName = Text
  where not it.is_blank() and it.char_count() <= 24, "Enter a name of up to 24 characters."

// Blocks are numbered in the order that they're added, and a number is never used again.
pub type BlockId = Int

pub data Block { name: BlockName, square: Square }

// Says that two blocks adjoin, with no road or open ground between them.
pub data Link { warden_id: Text, recorded_at: Moment }

pub type State {
  pub names: store.Table<Text, UserName> = store.Table(),  // by account id
  pub blocks: store.Table<BlockId, Block> = store.Table(),
  pub links: store.Table<(BlockId, BlockId), Link> = store.Table(),  // with the lower id first
  pub last_block_id: BlockId = 0,
}

pub State is store.Tables

// Clusters are never saved, so they can't fall behind the links.
pub fn State.clusters(self) -> Clusters { Clusters(@links.all().keys()) }

pub const database = saved_state.Database<State>.new()

// Users sign in with an email address that they've shown is theirs. Their session is in a cookie.
pub const store_options: saved_state.Options = saved_state.Options {
  members: members.Options {
    token_transport: :cookie,
    names: :confirmed_emails,
    top_role: Role.coordinator.rank(),  // so that one who leaves can be removed by another
  },
}
