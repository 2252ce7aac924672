// The drawing of the settlement. Linked blocks are joined by a bar, and each cluster has a tint.
import extra/zoomable { Zoomable }
import ../../share/grid { Square }
import ../../src/blocks { MapBlock, SettlementMap }
import ./settlement
import ./sketch_geometry {
  Curve, Frame, block_height, block_width, center_x, center_y, font_size, name_lines,
}

// A few words on a block's top edge.
pub data Tag { key block: Int, text: Text }

// The way from a guest's block to a host's.
pub type Route = (Int, Int)

// With `is_placing`, the empty squares around the blocks can be chosen too. With `is_close_up`, it
// takes in only the blocks that have a tag. The cluster that's `burning` is drawn in red.
pub view SketchMap(
  map: SettlementMap,
  selected: Int? = none,
  burning: Int? = none,
  tags: [Tag] = [],
  routes: [Route] = [],
  is_placing: Bool = false,
  is_close_up: Bool = false,
  on.block: Int,
  on.square: Square,
) {
  live taken = map.blocks.map(block => block.square)
  live tagged = tags.filter_map(tag => settlement.block(map, tag.block)?.square)
  live frame = Frame(if is_close_up { @tagged } else { @taken }, if is_placing { 1 } else { 0 })

  fn tint(cluster: Int) -> HtmlName {
    if burning == cluster { "burning" } else { "tint-{settlement.tint(map, cluster)}" }
  }

  (x, y, width, height) = @frame.view_box(if is_close_up { 3 } else { 6 })

  <Zoomable label="Map of the settlement" class="sketch">
    <svg viewBox="{x} {y} {width} {height}">
      if is_placing {
        for square in @frame.squares() if not @taken.has(square) key (square.column, square.row) {
          <EmptySquare square={square} on.choose={on.square(square)}/>
        }
      }
      for block in map.blocks {
        <Tile square={block.square} pad={8} class="halo {tint(block.cluster)}"/>
      }
      for link in map.links key (link.first, link.second) {
        first = settlement.block(map, link.first) else continue
        second = settlement.block(map, link.second) else continue
        <g class={tint(first.cluster)}>
          <Line curve={Curve(first.square, second.square)} class="bridge"/>
          <Line curve={Curve(first.square, second.square)} class="bar"/>
        </g>
      }
      for block in map.blocks {
        <BlockShape
          block={block}
          tint={tint(block.cluster)}
          is_selected={selected == block.id}
          on.choose={on.block(block.id)}
        />
      }
      for (from, to) in Set.of(routes).keys() key (from, to) {
        (some(start), some(end)) =
          (settlement.block(map, from), settlement.block(map, to)) else continue
        <RouteLine from={start.square} to={end.square}/>
      }
      for tag in tags {
        block = settlement.block(map, tag.block) else continue
        <TagShape square={block.square} text={tag.text}/>
      }
    </svg>
  </Zoomable>
}

view BlockShape(block: MapBlock, tint: HtmlName, is_selected: Bool, on.choose) {
  live lines = name_lines(block.name)

  <g
    class="block {tint}"
    class.unsurveyed={not block.is_surveyed}
    role="button"
    tabindex="0"
    aria-label="Block {block.name}"
    aria-pressed={is_selected}
    on.click={on.choose()}
    on.keydown.enter={on.choose()}
    on.keydown.space={on.choose()}
  >
    <Tile square={block.square}/>
    for i, line in @lines key i {
      <text
        x={center_x(block.square)}
        y={center_y(block.square) + 13 + 16 * i - 8 * @lines.size}
        font-size={font_size(@lines)}
      >
        {line}
      </text>
    }
  </g>
}

view TagShape(square: Square, text: Str) {
  width = 16 + 7 * text.char_count()

  <g class="tag">
    <rect
      x={center_x(square) - width / 2}
      y={center_y(square) - 40}
      width={width}
      height="20"
      rx="10"
    />
    <text x={center_x(square)} y={center_y(square) - 26}>{text}</text>
  </g>
}

view EmptySquare(square: Square, on.choose) {
  <g
    class="vacant"
    role="button"
    tabindex="0"
    aria-label="Empty square, column {square.column + 1}, row {square.row + 1}"
    on.click={on.choose()}
    on.keydown.enter={on.choose()}
    on.keydown.space={on.choose()}
  >
    <Tile square={square}/>
    <path d="M{center_x(square) - 7} {center_y(square)}h14m-7-7v14"/>
  </g>
}

view Tile(square: Square, pad: Int = 0, ...rect) {
  <rect
    x={center_x(square) - block_width / 2 - pad}
    y={center_y(square) - block_height / 2 - pad}
    width={block_width + 2 * pad}
    height={block_height + 2 * pad}
    rx={8 + pad}
    ...
  />
}

// This is drawn over the blocks, so that it doesn't seem to end at one that it passes.
view RouteLine(from: Square, to: Square) {
  curve = Curve(from, to).trimmed()

  <Line curve={curve} class="route"/>
  <circle class="route-end" cx={curve.x2} cy={curve.y2} r="6"/>
}

view Line(curve: Curve, ...path) {
  Curve { x1, y1, bend_x, bend_y, x2, y2 } = curve
  <path d="M{x1} {y1}Q{bend_x} {bend_y} {x2} {y2}" .../>
}

// A cluster's name, after a dot in its tint.
pub view ClusterName(map: SettlementMap, cluster: Int) {
  <span class="cluster-name tint-{settlement.tint(map, cluster)}">
    {settlement.cluster_name(map, cluster)}
  </span>
}
