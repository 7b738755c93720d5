// The page for filling regions from the priced list of flowers.
import extra/term_ui as ui
import extra/tui { Frame, Style }
import /src/carpet { Carpet }
import /src/design { Design }
import /src/flowers { Flower }
import /src/grid { Point }
import /src/picture { Viewport }
import /src/project { Project }
import /src/refill { Spread }
import ./common

pub data FillPage {
  cursor: Point = Point { x: grid.radius, y: grid.radius },
  flower: Flower = :yellow_marigold,
  // The region under the cursor blinks, so that its own color can be seen too.
  is_lit: Bool = false,
}

const blink = 600ms
const price_step = 10

const arrows: List<(tui.Key, Int, Int)> = [
  (:left, -1, 0),
  (:right, 1, 0),
  (:up, 0, -1),
  (:down, 0, 1),
]

pub fn FillPage.show(edit self, edit project: Project) {
  (page, shown) = (copy self, copy project)
  common.beside(
    draw: (edit frame, viewport) => page.draw(edit frame, viewport, shown),
    panel: viewport => {
      @cursor_keys(viewport, project.carpet.value)
      common.heading("Here: {describe(project.carpet.value, @cursor)}")
      @flower_list(project.design.value)

      // The two rows of keys below are full at 80 columns.
      common.key_row([("s", "sold out/in stock")])
    },
  )

  if ui.every("blink", blink) { @is_lit = not @is_lit }
  @fill_keys(edit project)
  @price_keys(edit project)
  if ui.is_pressed(:char('s')) {
    project.change((edit design) => design.toggle_sold_out(@flower))
  }

  common.key_row([
    ("←↑↓→", "move (Shift: finely)"),
    ("Tab", "next region"),
    ("a-p", "flower"),
    ("+ -", "its price"),
    ("< >", "by ₹1"),
  ])
  common.key_row([
    ("Enter", "fill shape"),
    ("t", "every other repeat"),
    ("Space", "one region"),
    ("x X", "clear region/shape"),
  ])
}

fn FillPage.draw(self, edit frame: Frame, viewport: Viewport, project: Project) {
  carpet = project.carpet.value
  current = carpet.region_under(@cursor)?.anchor
  common.draw_carpet(edit frame, viewport, project, point => {
    color = common.color_at(carpet, point)
    is_current = current is not none and carpet.region_under(point)?.anchor == current
    if @is_lit and is_current { common.lit(color) } else { color }
  })

  viewport.label(edit frame, @cursor, "+", common.marker)
}

fn describe(carpet: Carpet, point: Point) -> Text {
  if carpet.flower_under(point) is some(flower) { return flower.title }
  if carpet.region_under(point) is none { "no shape" } else { "not filled yet" }
}

fn key_for(flower: Flower) -> Char { Char(u8(Int(flower) + 'a')) }

fn FillPage.flower_list(edit self, design: Design) {
  for flower in Flower.all {
    if ui.is_pressed(:char(key_for(flower))) { @flower = flower }
  }

  // The arrows move the cursor, so the list is only used to keep the chosen flower in view.
  row = ui.list("flowers", Flower.all.size, Int(@flower), takes_focus: false, index => {
    flower = Flower.all[index]
    price = if design.sold_out.has(flower) {
      "sold out"
    } else {
      "{common.money(design.prices.of(flower))}/kg"
    }

    common.flower_row(
      "{key_for(flower)} ",
      flower,
      "{flower.title.pad_end(16)}{price.pad_start(10)}",
    )
  })

  @flower = Flower.all[row]
}

fn FillPage.cursor_keys(edit self, viewport: Viewport, carpet: Carpet) {
  for (key, right, down) in arrows {
    if ui.is_pressed(key, mods: :shift) { @move(right, down) }
    if ui.is_pressed(key) {
      @move(
        right * grid.side.ceil_div(viewport.columns()),
        down * grid.side.ceil_div(viewport.rows),
      )
    }
  }

  if ui.is_pressed(:tab) { @jump(carpet, 1) }
  if ui.is_pressed(:tab, mods: :shift) { @jump(carpet, -1) }
}

// The cursor stops at the edge of the picture.
fn FillPage.move(edit self, right: Int, down: Int) {
  last = grid.side - 1
  @cursor = Point { x: (@cursor.x + right).clamp(0, last), y: (@cursor.y + down).clamp(0, last) }
}

// This reaches even the regions that are too small to see.
fn FillPage.jump(edit self, carpet: Carpet, steps: Int) {
  if carpet.regions.is_empty() { return }
  current = carpet.region_at[@cursor.cell() else panic("the cursor stays in the picture")]
  next = if current is some(index) { (index + steps).floor_mod(carpet.regions.size) } else { 0 }
  @cursor = grid.point_of(carpet.regions[next].anchor)
}

fn FillPage.fill_keys(self, edit project: Project) {
  if ui.is_pressed(:enter) { @fill(edit project, :whole_shape, @flower) }
  if ui.is_pressed(:char('t')) { @fill(edit project, :alternate_repeats, @flower) }
  if ui.is_pressed(:char(' ')) { @fill(edit project, :one_region, @flower) }
  if ui.is_pressed(:char('x')) { @fill(edit project, :one_region, none) }
  if ui.is_pressed(:char('X')) { @fill(edit project, :whole_shape, none) }
}

fn FillPage.fill(self, edit project: Project, spread: Spread, flower: Flower?) {
  carpet = copy project.carpet
  region = carpet.value.region_under(@cursor) else return
  project.change((edit design) => refill.apply(edit design, region, spread, flower))
}

fn FillPage.price_keys(self, edit project: Project) {
  rupees = common.step_keys(:char('-'), :char('+')).map(steps => steps * price_step)
    else common.step_keys(:char('<'), :char('>'))
    else return
  price = flowers.Price.of(project.design.prices.of(@flower) + rupees) else return
  project.change((edit design) => design.prices.changed[@flower] = price)
}
