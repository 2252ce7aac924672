// Questions that the screens ask of the map.
import ../../src/blocks { MapBlock, SettlementMap }

pub fn block(map: SettlementMap, id: Int) -> MapBlock? { map.blocks.first_where(it => it.id == id) }

pub fn block_name(map: SettlementMap, id: Int) -> Text {
  block(map, id)?.name else "A removed block"
}

pub fn cluster_name(map: SettlementMap, cluster: Int) -> Text {
  "{block_name(map, cluster)} cluster"
}

// Each cluster's id, oldest first.
pub fn clusters(map: SettlementMap) -> List<Int> {
  map.blocks.filter(it => it.id == it.cluster).map(it => it.id)
}

pub fn blocks_in(map: SettlementMap, cluster: Int) -> List<MapBlock> {
  map.blocks.filter(it => it.cluster == cluster)
}

// Which of the style sheet's eight tints a cluster is drawn in.
pub fn tint(map: SettlementMap, cluster: Int) -> Int {
  map.blocks.count(it => it.id == it.cluster and it.id < cluster) % 8
}
