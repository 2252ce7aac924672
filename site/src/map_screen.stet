import ../../src/blocks
import ./layout { Shell }

view MapScreen() at "/" in Shell {
  live map = await Server.blocks.map()

  <h1>"The settlement"</h1>
  <ul class="list">
    for block in @map.blocks { <li>{block.name}</li> }
  </ul>
}
