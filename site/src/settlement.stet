// Questions that the screens ask of the map.
import ../../src/blocks { MapBlock, MapLink, SettlementMap }

pub fn block(map: SettlementMap, id: Int) -> MapBlock? { map.blocks.first_where(it => it.id == id) }

pub fn block_name(map: SettlementMap, id: Int) -> Text {
  block(map, id)?.name else "A removed block"
}

pub fn cluster_name(map: SettlementMap, cluster: Int) -> Text {
  "{block_name(map, cluster)} cluster"
}

// Each cluster's id, oldest first.
pub fn clusters(map: SettlementMap) -> List<Int> {
  map.blocks.filter(it => it.id == it.cluster).map(it => it.id)
}

pub fn blocks_in(map: SettlementMap, cluster: Int) -> List<MapBlock> {
  map.blocks.filter(it => it.cluster == cluster)
}

// Which of the style sheet's eight tints a cluster is drawn in.
pub fn tint(map: SettlementMap, cluster: Int) -> Int {
  map.blocks.count(it => it.id == it.cluster and it.id < cluster) % 8
}

// The ids of the blocks that this one is linked to, lowest first.
pub fn neighbours(map: SettlementMap, id: Int) -> List<Int> {
  map.links.filter_map(link => far_end(link, id))
}

// The block at the other end of a link from `id`, or none if the link isn't one of its own.
pub fn far_end(link: MapLink, id: Int) -> Int? {
  if link.first == id { link.second } else if link.second == id { link.first } else { none }
}
