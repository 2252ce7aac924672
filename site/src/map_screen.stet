// The map of the settlement, with its clusters or the chosen block beside it.
import ../../src/blocks { SettlementMap }
import ./layout { Shell }
import ./settlement
import ./sketch_map { ClusterName, SketchMap }

view MapScreen(edit block: Int? = none) at "/" in Shell {
  live map = await Server.blocks.map()

  <title>"Map"</title>
  <header>
    <hgroup>
      <h1>"The settlement"</h1>
      <p>"A bar joins blocks that touch. Each colour is a cluster that one fire could reach."</p>
    </hgroup>
  </header>
  if @map.blocks.is_empty() {
    <p class="empty">"The wardens haven't put any blocks on the map yet."</p>
  } else {
    <div class="with-panel">
      <SketchMap map={@map} selected={@block} on.block={@block = value}/>
      <ClusterList map={@map}/>
    </div>
  }
}

view ClusterList(map: SettlementMap) {
  live clusters = settlement.clusters(map)

  <aside class="card stack">
    <h2>
      "{map.blocks.size.with_noun("block", "blocks")} in {@clusters.size.with_noun("cluster", "clusters")}"
    </h2>
    <ul class="list clusters">
      for cluster in @clusters {
        <li>
          <div>
            <ClusterName map={map} cluster={cluster}/>
            <small>{settlement.blocks_in(map, cluster).map(it => it.name).join(", ")}</small>
          </div>
        </li>
      }
    </ul>
  </aside>
}
