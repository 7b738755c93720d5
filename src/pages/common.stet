// What the pages have in common: the layout, and how the carpet looks.
import extra/term_ui as ui
import extra/tui { Frame }
import /src/carpet { Carpet }
import /src/flowers { Flower }
import /src/grid { Point }
import /src/picture { Rgb, Viewport, rgb }
import /src/project { Project }

pub const floor_color = rgb(0x171412)
const chalk = rgb(0xb5ada3)
pub const marker = tui.Style { color: :rgb(0, 0, 0), background: :rgb(127, 233, 255), bold: true }

pub const warning = tui.Style {
  color: :rgb(255, 255, 255),
  background: :rgb(190, 0, 0),
  bold: true,
}

// Puts the picture on the left, as large as it can be, and the page's panel on the right.
pub fn beside(
  margin: Int = 0,
  min_panel_columns: Int = 36,
  draw: fn(edit Frame, Viewport),
  panel: fn(Viewport),
) {
  ui.with_size((columns, rows) => {
    viewport = Viewport { rows: max(min(rows, (columns - min_panel_columns - 2) / 2), 1), margin }
    ui.row(height: :fill, gap: 2, () => {
      ui.canvas(width: :fixed(viewport.columns()), (edit frame) => draw(edit frame, viewport))
      ui.column(width: :fill, () => panel(viewport))
    })
  })
}

// Draws the picture, and marks the unreachable regions on it, however small they are.
pub fn draw_carpet(
  edit frame: Frame,
  viewport: Viewport,
  project: Project,
  paint: fn(Point) -> Rgb,
) {
  viewport.draw(edit frame, paint)
  viewport.hatch(
    edit frame,
    "×",
    warning,
    point => project.plan.value.job_under(point) is :unreachable,
  )
  for anchor in project.unreachable {
    viewport.label(edit frame, grid.point_of(anchor), "×", warning)
  }
}

// Returns the color of the finished carpet.
pub fn color_at(carpet: Carpet, point: Point) -> Rgb {
  if carpet.flower_under(point) is some(flower) {
    rgb(flower.shade)
  } else {
    chalk_at(carpet, point)
  }
}

// Returns the color of the floor, on which regions are in shades of chalk so that they can be told
// apart.
pub fn chalk_at(carpet: Carpet, point: Point) -> Rgb {
  if carpet.region_under(point) is some(region) {
    return floor_color.mixed(chalk, 25 + 15 * (region.layer % 4) + 7 * (region.repeat % 2))
  }

  if point.is_on_carpet() { floor_color.mixed(chalk, 8) } else { floor_color }
}

// For what isn't selected.
pub fn faded(color: Rgb) -> Rgb { color.mixed(floor_color, 60) }

// For what's selected, where its own color wouldn't stand out.
pub fn lit(color: Rgb) -> Rgb { color.mixed(rgb(0x7fe9ff), 50) }

// Returns -1 or 1 if one of the two keys is pressed.
pub fn step_keys(less: tui.Key, more: tui.Key) -> Int? {
  if ui.is_pressed(less) { return -1 }
  if ui.is_pressed(more) { 1 } else { none }
}

// Shows a row of keys, each with what it does.
pub fn key_row(keys: [(Str, Str)]) {
  var runs = List<tui.Run>()
  for (key, action) in keys {
    runs.push(tui.Run { text: key, style: tui.Style { color: :yellow, bold: true } })
    runs.push(tui.Run { text: " {action}  " })
  }

  ui.styled_text(runs)
}

pub fn heading(text: Str) { ui.label(text, style: tui.Style { bold: true }) }

// Shows a row with a swatch of the flower's color in it.
pub fn flower_row(before: Str, flower: Flower, after: Str) {
  shade = rgb(flower.shade).color()
  ui.styled_text(
    [
      tui.Run { text: before },
      // It has both colors, since a list reverses them in its selected row.
      tui.Run { text: "██", style: tui.Style { color: shade, background: shade } },
      tui.Run { text: " {after}" },
    ],
    wraps: false,
  )
}

pub fn money(rupees: Int) -> Text { "₹{rupees.with_commas()}" }

// A cost is worked out from the grams, so every one of them is shown.
pub fn weight(grams: Int) -> Text {
  if grams < 1000 { "{grams} g" } else { "{grams / 1000}.{(grams % 1000).zero_pad(3)} kg" }
}

expect weight(999) == "999 g" and weight(1001) == "1.001 kg" and weight(12_301) == "12.301 kg"
