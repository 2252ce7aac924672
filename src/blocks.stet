// The settlement's map. Everyone who is signed in may read it, and wardens draw it.
import calls
import unicode
import server/backend { Staff, User }
import ../share/grid { Square }
import ./state { Block, BlockId, BlockName, State }

pub data MapBlock { key id: BlockId, name: BlockName, square: Square }
pub data SettlementMap { blocks: List<MapBlock> }

export query map(_: User, db: State) -> SettlementMap {
  blocks = db.blocks.all().map(row => {
    MapBlock { id: row.key(), name: row.value().name, square: row.value().square }
  })

  SettlementMap { blocks }
}

export mutation add(_: Staff, edit db: State, square: Square, name: BlockName) -> BlockId {
  id = db.last_block_id + 1
  check_name_is_free(db, id, name)
  check_square_is_free(db, id, square)
  db.last_block_id = id
  db.blocks.insert(id, Block { name, square })
  id
}

fn check_name_is_free(db: State, id: BlockId, name: Str) {
  for row in db.blocks.all() {
    taken = row.value().name
    if row.key() != id and unicode.name_key(taken) == unicode.name_key(name) {
      fail calls.invalid("There's already a block called {taken}.", field: "name")
    }
  }
}

fn check_square_is_free(db: State, id: BlockId, square: Square) {
  for row in db.blocks.all() {
    if row.key() != id and row.value().square == square {
      fail calls.invalid("{row.value().name} is already on that square.")
    }
  }
}
