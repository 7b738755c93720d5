// The page for adding shapes and adjusting them.
import extra/term_ui as ui
import extra/tui { Style }
import /src/design { Design }
import /src/grid
import /src/project { Project }
import /src/redraw
import /src/shapes { Kind, Setting, Shape }
import ./common

// The list's first row is the whole carpet, and the shapes follow from the bottom up.
pub data DrawPage { row: Size = 0, setting: Size = 0, is_asking_to_clear: Bool = false }

const width_step_cm = 10

table Tool | key: Char | shape: Shape {
  ring     | 'r'       | Shape { kind: :ring, inner: 28, outer: 34 }
  arc      | 'a'       | Shape { kind: :arc, inner: 36, outer: 44, repeats: 12, girth: 50 }
  petal    | 'p'       | Shape { kind: :petal, inner: 6, outer: 32, repeats: 8, girth: 80 }
}

fn DrawPage.layer(self, design: Design) -> Size? {
  if 1 <= @row <= design.layers.size { @row - 1 } else { none }
}

pub fn DrawPage.show(edit self, edit project: Project) {
  layer = @layer(project.design.value)
  shown = copy project
  common.beside(
    draw: (edit frame, viewport) => common.draw_carpet(edit frame, viewport, shown, point => {
      color = common.color_at(shown.carpet.value, point)
      if layer is none { return color }
      if shown.carpet.value.region_under(point)?.layer != layer { return common.faded(color) }
      if shown.carpet.value.flower_under(point) is none { common.lit(color) } else { color }
    }),
    panel: _ => {
      @shape_list(project.design.value)
      ui.separator()
      ui.column(height: :fixed(Setting.all.size), () => {
        if layer is some(index) {
          @shape_settings(edit project, index)
        } else {
          width_setting(edit project)
        }
      })
    },
  )

  if @is_asking_to_clear { return @ask_to_clear(edit project) }
  @edit_keys(edit project)
  common.key_row([("↑↓", "shape"), ("Tab", "setting"), ("←→", "adjust"), ("[ ]", "under/over")])
  common.key_row([
    ("r", "add ring"),
    ("a", "add arcs"),
    ("p", "add petals"),
    ("x", "delete"),
    ("N", "delete all"),
  ])
}

// This takes the place of the two rows of keys, and gets each key before the rest of the screen.
fn DrawPage.ask_to_clear(edit self, edit project: Project) {
  count = project.design.layers.size
  doomed = if count == 1 { "1 shape" } else { "all {count} shapes" }
  ui.label("Delete {doomed}? y/n", style: common.warning)
  common.key_row([("y", "delete"), ("Any other key", "keep")])
  ui.intercept_keys(event => {
    if event is :key(:char('c'), :ctrl) { return false }
    if event is :key(:char('y'), :plain) { change_shapes(edit project, :delete_all) }
    @is_asking_to_clear = false
    true
  })
}

fn DrawPage.shape_list(edit self, design: Design) {
  common.heading("Shapes, from the bottom up")
  @row = ui.list("shapes", design.layers.size + 1, @row, row => {
    ui.label(if row == 0 { "Whole carpet" } else { summary(design.layers[row - 1].shape, design) })
  })
}

fn summary(shape: Shape, design: Design) -> Text {
  name = if shape.kind is :ring {
    "ring"
  } else {
    shape.repeats.with_noun(shape.kind.name, "{shape.kind.name}s")
  }

  "  {name.pad_end(10)} {centimeters(shape.inner, design)} to {centimeters(shape.outer, design)} cm"
}

fn centimeters(cells: Int, design: Design) -> Text {
  "{F64(cells * design.width_cm) / F64(grid.side)}"
}

fn setting_row(title: Str, value: Str, is_selected: Bool) {
  if is_selected {
    ui.label("{title.pad_end(11)}◂ {value} ▸", style: Style { color: :cyan, bold: true })
  } else {
    ui.label("{title.pad_end(11)}  {value}")
  }
}

fn width_setting(edit project: Project) {
  setting_row("Width", "{project.design.width_cm} cm", true)
  steps = common.step_keys(:left, :right) else return
  width = grid.WidthCm.of(project.design.width_cm + steps * width_step_cm) else return
  project.change((edit design) => design.width_cm = width)
}

fn DrawPage.shape_settings(edit self, edit project: Project, layer: Size) {
  shape = project.design.layers[layer].shape
  settings = shape.kind.settings()
  selected = @setting % settings.size
  for index, setting in settings {
    setting_row(setting.title, value_text(shape, setting, project.design.value), index == selected)
  }

  if ui.is_pressed(:tab) { @setting = (selected + 1) % settings.size }
  if ui.is_pressed(:tab, mods: :shift) { @setting = (selected - 1).floor_mod(settings.size) }
  steps = common.step_keys(:left, :right) else return
  adjusted = shape.adjusted(settings[selected], steps) else return
  change_shapes(edit project, :adjust(layer, adjusted))
}

fn value_text(shape: Shape, setting: Setting, design: Design) -> Text {
  match setting {
    :inner => "{centimeters(shape.inner, design)} cm"
    :outer => "{centimeters(shape.outer, design)} cm"
    :repeats => "{shape.repeats}"
    :girth => "{shape.girth}%"
    :turn => "{(F64(360 * shape.turn) / F64(shape.repeats * shapes.turn_steps)).to_fixed(1)}°"
  }
}

fn DrawPage.edit_keys(edit self, edit project: Project) {
  for tool in Tool.all {
    if ui.is_pressed(:char(tool.key)) {
      change_shapes(edit project, :add(tool.shape))
      self = DrawPage { row: project.design.layers.size }
    }
  }

  if ui.is_pressed(:char('N')) { @is_asking_to_clear = not project.design.layers.is_empty() }

  layer = @layer(project.design.value) else return
  if ui.is_pressed(:char('x')) { change_shapes(edit project, :delete(layer)) }

  steps = common.step_keys(:char('['), :char(']')) else return
  if 0 <= layer + steps < project.design.layers.size {
    change_shapes(edit project, :swap(layer, layer + steps))
    @row += steps
  }
}

fn change_shapes(edit project: Project, change: redraw.Change) {
  project.change((edit design) => redraw.apply(edit design, change))
}
