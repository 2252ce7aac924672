// Where things go in the drawing of the map.
import ../../share/grid
import ../../share/grid { Square }

const square_width = 120
const square_height = 92
pub const block_width = 92
pub const block_height = 56

pub fn center_x(square: Square) -> Int { square.column * square_width + square_width / 2 }
pub fn center_y(square: Square) -> Int { square.row * square_height + square_height / 2 }

// The part of the grid that's drawn, with its edges included.
pub data Frame { left: Int, top: Int, right: Int, bottom: Int }

// Takes in all of `squares`, and `margin` more on each side where the grid has them. An empty map
// begins in the middle, so that it can grow in any direction.
pub fn Frame.new(squares: [Square], margin: Int) -> Frame {
  (columns, rows) = (squares.map(it => Int(it.column)), squares.map(it => Int(it.row)))
  Frame {
    left: max(0, (columns.min() else grid.columns / 2) - margin),
    top: max(0, (rows.min() else grid.rows / 2) - margin),
    right: min(grid.columns - 1, (columns.max() else grid.columns / 2) + margin),
    bottom: min(grid.rows - 1, (rows.max() else grid.rows / 2) + margin),
  }
}

pub fn Frame.squares(self) -> List<Square> {
  var squares = List<Square>()
  for row in @top..=@bottom {
    for column in @left..=@right { squares.push(Square { column, row }) }
  }

  squares
}

// The drawing's x, y, width and height. It's at least `least_columns` wide, so that a small map
// isn't blown up.
pub fn Frame.view_box(self, least_columns: Int) -> (Int, Int, Int, Int) {
  (width, height) = ((@right - @left + 1) * square_width, (@bottom - @top + 1) * square_height)
  pad_x = max(12, (least_columns * square_width - width) / 2)
  pad_y = max(28, (least_columns * square_height / 2 - height) / 2)
  (
    @left * square_width - pad_x,
    @top * square_height - pad_y,
    width + 2 * pad_x,
    height + 2 * pad_y,
  )
}

// A line from one square to another, which bends toward a third point.
pub data Curve { x1: Int, y1: Int, bend_x: Int, bend_y: Int, x2: Int, y2: Int }

// A line between blocks that aren't side by side is bowed, or it would seem to join those between.
pub fn Curve.new(from: Square, to: Square) -> Curve {
  (x1, y1, x2, y2) = (center_x(from), center_y(from), center_x(to), center_y(to))
  steps = max((Int(from.column) - to.column).abs(), (Int(from.row) - to.row).abs())
  (bow_x, bow_y) = if steps <= 1 {
    (0, 0)
  } else {
    ((y2 - y1) / steps, (x1 - x2) * 3 / (4 * steps))
  }

  Curve { x1, y1, bend_x: (x1 + x2) / 2 + bow_x, bend_y: (y1 + y2) / 2 + bow_y, x2, y2 }
}

// The same curve, but between the two blocks' edges and not their middles.
pub fn Curve.trimmed(self) -> Curve {
  ((x1, y1), (x2, y2)) = (@edge_from(@x1, @y1), @edge_from(@x2, @y2))
  Curve { ..self, x1, y1, x2, y2 }
}

// Where a line from this block's middle to the bend leaves the block.
fn Curve.edge_from(self, x: Int, y: Int) -> (Int, Int) {
  (across, down) = (@bend_x - x, @bend_y - y)
  (reach_x, reach_y) = (block_width / 2, block_height / 2)
  scale = max(1, max(across.abs() * reach_y, down.abs() * reach_x))
  (x + across * reach_x * reach_y / scale, y + down * reach_x * reach_y / scale)
}

// Breaks a name at the space nearest its middle, if it's too long for one line of a block.
pub fn name_lines(name: Str) -> List<Text> {
  words: List<Text> = name.words().list().map(word => Text(word))
  var best: List<Text> = [words.join(" ")]
  if name.char_count() <= 11 { return best }
  for cut in 1..words.size {
    lines: List<Text> = [words[..cut].join(" "), words[cut..].join(" ")]
    if longest(lines) < longest(best) { best = lines }
  }

  best
}

// The size of type at which these lines fit in a block.
pub fn font_size(lines: [Text]) -> Int { min(14, 150 / max(1, longest(lines))) }

fn longest(lines: [Text]) -> Int { lines.map(line => Int(line.char_count())).max() else 0 }

expect name_lines("Water Taps") == ["Water Taps"]
expect name_lines("Old Bus Stop North") == ["Old Bus", "Stop North"]

expect Frame([Square { column: 0, row: 5 }, Square { column: 23, row: 7 }], 1)
  == Frame { left: 0, top: 4, right: 23, bottom: 8 }
