// The page with the laying order, one round at a time.
import extra/term_ui as ui
import extra/tui { Frame, Style }
import /src/flowers { Flower }
import /src/grid { Point }
import /src/picture { Rgb, Viewport, rgb }
import /src/plan { Job }
import /src/project { Project }
import /src/reach
import /src/shopping
import ./common

// The list's first row is the whole team, and the children follow.
pub data LayPage { round: Size = 0, row: Size = 0 }

const reach_step_cm = 5
const spot_color = rgb(0x2b7f94)

pub fn LayPage.show(edit self, edit project: Project) {
  // A change to the design may have left fewer rounds.
  last_round = max(project.plan.rounds.size - 1, 0)
  @round = min(@round, last_round)

  shown = copy self
  common.beside(
    margin: project.design.value.scale().cells_in(2 * reach.spot_radius_cm) + 1,
    draw: (edit frame, viewport) => shown.draw(edit frame, viewport, project),
    panel: _ => @panel(project),
  )

  if common.step_keys(:left, :right) is some(steps) and 0 <= @round + steps <= last_round {
    self = LayPage { round: @round + steps }
  }

  team_keys(edit project)
  if ui.is_pressed(:char('s')) {
    project.change((edit design) => design.lays_in_parts = not design.lays_in_parts)
  }

  ui.label("Kneel on the blue spots. Lay what's bright. What's dim is finished.")
  common.key_row([
    ("←→", "round"),
    ("↑↓", "child"),
    ("< >", "scroll flowers"),
    ("+ -", "reach"),
    ("[ ]", "team size"),
    ("s", "whole/parts"),
  ])
}

fn team_keys(edit project: Project) {
  if common.step_keys(:char('-'), :char('+')) is some(steps)
      and reach.ReachCm.of(project.design.reach_cm + steps * reach_step_cm) is some(reach_cm) {
    project.change((edit design) => design.reach_cm = reach_cm)
  }

  if common.step_keys(:char('['), :char(']')) is some(steps)
      and plan.TeamSize.of(project.design.team + steps) is some(team) {
    project.change((edit design) => design.team = team)
  }
}

// There are none if there's nothing to lay.
fn LayPage.spots(self, project: Project) -> List<Point> {
  posts = project.plan.rounds.get(@round) else return []
  posts.map(post => post.spot)
}

fn LayPage.is_selected(self, child: Size) -> Bool { @row == 0 or @row == child + 1 }

fn LayPage.shows(self, job: Job) -> Bool {
  job is :laid(round, child) and round == @round and @is_selected(child)
}

fn LayPage.draw(self, edit frame: Frame, viewport: Viewport, project: Project) {
  spots = @spots(project)
  scale = project.design.value.scale()
  common.draw_carpet(edit frame, viewport, project, point => {
    job = project.plan.value.job_under(point)
    if job is :laid(round, _) and round <= @round {
      color = common.color_at(project.carpet.value, point)
      return if @shows(job) { color } else { common.faded(color) }
    }

    child =
      spots.find_where(spot => scale.kneels_on(spot, point)) else return bare_color(project, point)
    if @is_selected(child) { spot_color } else { common.faded(spot_color) }
  })

  for child, spot in spots {
    viewport.label(edit frame, spot, "{child + 1}", common.marker)
  }
}

// What isn't laid yet shows only as a faint drawing on the floor.
fn bare_color(project: Project, point: Point) -> Rgb {
  common.floor_color.mixed(common.chalk_at(project.carpet.value, point), 25)
}

fn LayPage.panel(edit self, project: Project) {
  (design, spots) = (project.design.value, @spots(project))
  common.heading(
    if spots.is_empty() {
      "Nothing to lay"
    } else {
      "Round {@round + 1} of {project.plan.rounds.size}"
    }
  )
  ui.label("{design.team.with_noun("child", "children")}, reaching {design.reach_cm} cm")
  wide_regions(project)
  if spots.is_empty() { return }
  ui.separator()
  @row = ui.list("children", spots.size + 1, @row, row => {
    ui.label(
      if row == 0 {
        "Everyone (° clockwise from the top)"
      } else {
        "{"{row}".pad_start(2)}  {place(spots[row - 1], design.width_cm)}"
      }
    )
  })

  ui.separator()
  @part_line(project)
  ui.column(height: :fill, () => @basket(project))
}

// No chalk line marks the edge of a part, so this gives the selected children a measure for it.
fn LayPage.part_line(self, project: Project) {
  var distances = List<F64>()
  for cell, job in project.plan.job_at {
    if @shows(job) and project.plan.value.has_wide_region_at(project.carpet.value, cell) {
      distances.push(cm_from_center(grid.point_of(cell), project.design.width_cm))
    }
  }

  (some(least), some(greatest)) = (distances.min(), distances.max()) else return
  ui.label("Part: {least.to_fixed(0)} to {greatest.to_fixed(0)} cm from the center")
}

// Says how wide regions are laid, and what to do about any that stay bare.
fn wide_regions(project: Project) {
  count = project.plan.wide.count(region => project.plan.begun_in[region] is not none)
  (setting, advice) = if project.design.lays_in_parts {
    ("{count} in parts", "Split it with a shape, or reach farther.")
  } else {
    ("whole", "Split it with a shape, reach farther, or press s to lay in parts.")
  }

  ui.label("Wide regions: {setting}")
  if not project.unreachable.is_empty() {
    ui.text("× is out of reach, and stays bare. {advice}", style: Style { color: :red })
  }
}

// A spot is right up against petals, and on the widest carpet half a degree is over 4 cm. So the
// angle is given in tenths.
fn place(spot: Point, width_cm: grid.WidthCm) -> Text {
  tenths = (spot.bearing().to_degrees() * 10.0).round().to_int() else panic("a bearing is finite")
  degrees = F64(tenths.floor_mod(3600)) / 10.0
  distance_cm = cm_from_center(spot, width_cm)
  "{degrees.to_fixed(1).pad_start(5)}°, {distance_cm.to_fixed(0)} cm from the center"
}

fn cm_from_center(point: Point, width_cm: grid.WidthCm) -> F64 {
  point.distance_from_center() * F64(width_cm) / F64(grid.side)
}

// Lists the flowers that the selected children need in this round.
fn LayPage.basket(self, project: Project) {
  flower_at: List<Flower?> = List.filled_by(grid.cell_count, cell => {
    if @shows(project.plan.job_at[cell]) { project.carpet.flower_at[cell] } else { none }
  })

  items = shopping.list(flower_at, project.design.width_cm, project.design.prices)
  if common.step_keys(:char('<'), :char('>')) is some(steps) { ui.scroll_by("basket", steps) }
  ui.scroll_list("basket", items.size, takes_focus: false, index => {
    item = items[index]
    common.flower_row(
      "",
      item.flower,
      "{item.flower.title.pad_end(15)} {common.weight(item.grams).pad_start(10)}",
    )
  })
}
