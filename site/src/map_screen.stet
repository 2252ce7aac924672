// The map of the settlement, with its clusters or the chosen block beside it.
import icons { Icon }
import widgets/dialog
import ../../share/grid { Square }
import ../../src/account
import ../../src/blocks { SettlementMap }
import ./block_panel { BlockPanel }
import ./layout { Field, Shell }
import ./settlement
import ./sketch_map { ClusterName, SketchMap, Tag }

// What a warden is in the middle of.
type Step = looking | placing | naming(Square) | moving(Int)

view MapScreen(edit block: Int? = none) at "/map" in Shell {
  live map = await Server.blocks.map()
  live me = await Server.account.me()
  live chosen = settlement.block(@map, @block else 0)
  live tags = @map.blocks
    .filter(it => not it.is_surveyed)
    .map(it => Tag { block: it.id, text: "not surveyed" })
  var step = Step.looking

  fn choose_square(square: Square) {
    if @step is :moving(id) {
      await Server.blocks.move(id, square)
      @step = :looking
    } else {
      @step = :naming(square)
    }
  }

  <title>"Map"</title>
  <header>
    <hgroup>
      <h1>"The settlement"</h1>
      <p>
        "A bar joins blocks that touch. Joined blocks are a cluster, which one fire could reach."
      </p>
    </hgroup>
    if @me.is_warden and @step is :looking {
      <button on.click={@step = :placing}><Icon name={icons.plus}/>"Add a block"</button>
    }
  </header>
  if @step is not :looking {
    <div class="alert primary row" role="status">
      <span>"Choose the empty square that's nearest to where the block stands."</span>
      <button class="small end" on.click={@step = :looking}>"Stop"</button>
    </div>
  }
  if @map.blocks.is_empty() and @step is :looking {
    <p class="empty">"There are no blocks on the map yet. Wardens add them here."</p>
  } else {
    <div class="with-panel">
      <SketchMap
        map={@map}
        selected={@block}
        tags={@tags}
        is_placing={@step is not :looking}
        on.block={@block = value}
        on.square={await choose_square(value)}
      />
      if @chosen is some(chosen) {
        <BlockPanel
          key={chosen.id}
          map={@map}
          block={chosen}
          may_edit={@me.is_warden}
          on.move={@step = :moving(chosen.id)}
          on.close={@block = none}
        />
      } else {
        <ClusterList map={@map}/>
      }
    </div>
  }
  if @step is :naming(square) {
    <NewBlockDialog
      square={square}
      on.add={(@block, @step) = (value, :looking)}
      on.close={@step = :placing}
    />
  }
}

view NewBlockDialog(square: Square, on.add: Int, on.close) {
  <dialog.Dialog aria-label="Add a block" on.close={on.close()}>
    <form on.submit={on.add(await Server.blocks.add(square, form))}>
      <h2>"Add a block"</h2>
      <Field
        label="Name"
        hint="Use the name that people here call it by."
        name="name"
        required
        autofocus
        autocomplete="off"
      />
      <footer>
        <button type="button" on.click={on.close()}>"Cancel"</button>
        <button class="primary">"Add it"</button>
      </footer>
    </form>
  </dialog.Dialog>
}

view ClusterList(map: SettlementMap) {
  live clusters = settlement.clusters(map)

  <aside class="card stack">
    <h2>
      "{map.blocks.size.with_noun("block", "blocks")} in {@clusters.size.with_noun("cluster", "clusters")}"
    </h2>
    <ul class="list clusters">
      for cluster in @clusters {
        <li>
          <div>
            <ClusterName map={map} cluster={cluster}/>
            <small>{settlement.blocks_in(map, cluster).map(it => it.name).join(", ")}</small>
          </div>
        </li>
      }
    </ul>
  </aside>
}
