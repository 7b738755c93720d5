// Draws the floor with block characters, each of which shows two colors in four quarters.
import extra/tui { Frame, Style }
import ./grid { Point }

pub data Rgb { red: u8, green: u8, blue: u8 }

pub fn rgb(hex: u32) -> Rgb {
  Rgb { red: u8.wrap(hex >> 16), green: u8.wrap(hex >> 8), blue: u8.wrap(hex) }
}

pub fn Rgb.color(self) -> tui.Color { :rgb(@red, @green, @blue) }

// Returns this color with `percent` of the other mixed in.
pub fn Rgb.mixed(self, other: Rgb, percent: Int) -> Rgb {
  Rgb {
    red: mix(@red, other.red, percent),
    green: mix(@green, other.green, percent),
    blue: mix(@blue, other.blue, percent),
  }
}

fn mix(from: Int, to: Int, percent: Int) -> u8 { u8(from + (to - from) * percent / 100) }

fn Rgb.difference(self, other: Rgb) -> Int {
  (Int(@red) - other.red).abs()
    + (Int(@green) - other.green).abs()
    + (Int(@blue) - other.blue).abs()
}

// The picture is square, so it has twice as many columns as rows. `margin` is how many cells of
// floor it shows on each side of the carpet.
pub data Viewport { rows: Int, margin: Int = 0 } where rows >= 1

pub fn Viewport.columns(self) -> Int { 2 * @rows }

fn Viewport.span(self) -> Int { grid.side + 2 * @margin }

// Returns the coordinate on the floor for one of `count` samples. The second half mirrors the
// first, so that rounding can't spoil the carpet's symmetry.
fn Viewport.sample(self, index: Int, count: Int) -> Int {
  from_edge = min(index, count - 1 - index)
  near = (2 * from_edge + 1) * @span() / (2 * count) - @margin
  if index == from_edge { near } else { grid.side - 1 - near }
}

// Returns the points in a character's quarters: top left, top right, bottom left and bottom right.
fn Viewport.quarters(self, column: Int, row: Int) -> [Point; 4] {
  left = @sample(2 * column, 2 * @columns())
  right = @sample(2 * column + 1, 2 * @columns())
  top = @sample(2 * row, 2 * @rows)
  bottom = @sample(2 * row + 1, 2 * @rows)
  [
    Point { x: left, y: top },
    Point { x: right, y: top },
    Point { x: left, y: bottom },
    Point { x: right, y: bottom },
  ]
}

pub fn Viewport.draw(self, edit frame: Frame, paint: fn(Point) -> Rgb) {
  for row in 0..@rows {
    for column in 0..@columns() {
      (glyph, style) = block(@quarters(column, row).map(point => paint(point)))
      frame.put(column, row, "{glyph}", style)
    }
  }
}

// Scatters a mark over the characters that lie wholly in an area.
pub fn Viewport.hatch(
  self,
  edit frame: Frame,
  mark: Str,
  style: Style,
  is_inside: fn(Point) -> Bool,
) {
  for row in 0..@rows {
    for column in 2 * (row % 2)..@columns() by 4 {
      if @quarters(column, row).all(point => is_inside(point)) {
        frame.put(column, row, mark, style)
      }
    }
  }
}

// Writes text over the picture, centered on a point.
pub fn Viewport.label(self, edit frame: Frame, point: Point, text: Str, style: Style) {
  column = (2 * (point.x + @margin) + 1) * @columns() / (2 * @span())
  row = (2 * (point.y + @margin) + 1) * @rows / (2 * @span())
  frame.put(column - text.char_count() / 2, row, text, style)
}

// Bit 0 of the index is the top left quarter, and bit 3 is the bottom right.
const blocks: List<Char> = " ▘▝▀▖▌▞▛▗▚▐▜▄▙▟█".char_list()

// Keeps the commonest color and the one that's least like it, and gives each quarter the nearer.
fn block(colors: [Rgb]) -> (Char, Style) {
  back = colors.max_by(color => colors.count(other => other == color)) else panic("there are four")
  front = colors.max_by(color => color.difference(back)) else panic("there are four")
  var bits = 0
  for quarter, color in colors {
    if color.difference(front) < color.difference(back) { bits += 1 << quarter }
  }

  (blocks[bits], Style { color: front.color(), background: back.color() })
}
