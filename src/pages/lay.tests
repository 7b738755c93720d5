// The Lay page's keys, and what it shows. The children only see the screen, so these tests read it
// and set it against the checked plan.
import /src/design { Design }
import /src/fixtures { beaded, disc, every_flower_border, filled, ring }
import /src/layers { Layer }
import /src/sample
import /src/screens { Screen, down, left, right }
import /src/shapes

test "the rounds are shown one at a time, with a spot and flowers for each child" {
  var screen = Screen(sample.design())
  count = screen.app.project.plan.rounds.size
  expect screen.press("4{left}").contains("Round 1 of {count}")
  expect screen.press(down).contains("cm from the center")
  text = screen.press(right.repeat(count + 1))
  expect text.contains("Round {count} of {count}") and text.contains("Fern leaves")
  expect screen.press("[[[[[[").contains("1 child, reaching 75 cm")
}

test "the reach and the team stop at their limits, and a step past one isn't one to undo" {
  (key, presses, at_limit, undone) = each(
    ("+", 26, "6 children, reaching 200 cm", "6 children, reaching 195 cm"),
    ("]", 35, "40 children, reaching 75 cm", "39 children, reaching 75 cm"),
    ("-", 34, "6 children, reaching 30 cm", "6 children, reaching 35 cm"),
  )

  var screen = Screen(sample.design())
  expect screen.press("4{key.repeat(presses)}").contains(at_limit)
  expect screen.press("u").contains(undone)
}

test "an edit that leaves fewer rounds shows the last, and undo stays at that round" {
  var screen = Screen(sample.design())
  expect screen.press("4[[[[[{right.repeat(13)}").contains("Round 14 of 14")
  expect screen.press("]").contains("Round 7 of 7")
  expect screen.press("u").contains("Round 7 of 14")
}

test "a disc that's too wide loses its mark on every page once it's laid in parts" {
  var screen = Screen(disc(:red_rose, 120))
  expect screen.press("3").contains("Red rose          1.019 kg")
  before = screen.press("4")
  expect ["× 1 too far", "Nothing to lay", "Wide regions: whole", "press s"].all(
    text => before.contains(text)
  )

  after = screen.press("s")
  expect after.contains(" ₹408 ") and after.contains("Wide regions: 1 in parts")
  expect after.contains("Round 1 of 2") or after.contains("Round 1 of 3")
  for page in ["1", "2", "4", "3"] { expect not screen.press(page).contains("×") }
  expect screen.press("").contains("Red rose          1.019 kg")
}

test "switching to parts is an edit, which can be undone, redone or switched back" {
  var screen = Screen(disc(:red_rose, 120))
  whole = screen.press("4")
  in_parts = screen.press("s")
  expect screen.app.project.was_edited()
  expect screen.press("u") == whole and screen.press("U") == in_parts and screen.press("s") == whole
}

test "switching to parts changes nothing in a plan that has no marks" {
  var screen = Screen(sample.design())
  whole = copy screen.app.project.plan
  expect screen.press("4s").contains("Wide regions: 0 in parts")
  expect screen.app.project.plan.value == whole.value
}

test "the background of eight petals is laid in parts, until the reach is long enough" {
  var screen = Screen(disc(:fern, 150))
  expect screen.press("p2{right.repeat(3)}\te\r4").contains("× 1 too far")
  text = screen.press("s")
  expect text.contains(" ₹186 ") and text.contains("Wide regions: 1 in parts")
  farther = screen.press("+++++")
  expect farther.contains("Wide regions: 0 in parts") and farther.contains("Round 1 of 2")
}

test "a 3 m disc takes ten rounds at most, and one child can lay it too" {
  var screen = Screen(disc(:red_rose, 300))
  expect screen.press("4s").contains(" ₹2,547 ") and screen.app.project.plan.rounds.size <= 10
  text = screen.press("[[[[[")
  expect text.contains("1 child")
    and text.contains("Wide regions: 1 in parts")
    and not text.contains("×")
}

test "a 10 m disc stays marked in parts at a reach of 35 cm, but not at 40" {
  var screen = Screen(Design { ..disc(:red_rose, 1000), reach_cm: 35 })
  stuck = screen.press("4s")
  expect ["× 1 too far", "Nothing to lay", "Wide regions: 0 in parts"].all(
    text => stuck.contains(text)
  )
  expect stuck.contains("× is out of reach") and not stuck.contains("press s")

  text = screen.press("+")
  expect text.contains(" ₹28,296 ")
    and text.contains("Wide regions: 1 in parts")
    and not text.contains("×")
}

test "a region that stays marked isn't counted as in parts" {
  var screen = Screen(Design { ..beaded(8), width_cm: 850, reach_cm: 35 })
  expect screen.press("4").contains("× 6 too far")
  text = screen.press("s")
  expect text.contains("× 1 too far") and text.contains("Wide regions: 5 in parts")
}

// Follows a place as a child would, with a protractor and a tape measure. Returns how many
// centimeters that ends up from the spot.
fn miss_cm(text: Str, spot: Point, width_cm: Int) -> F64 {
  (angle, some(rest)) = text.cut_text("°, ") else panic("no angle in {text}")
  (some(degrees), some(distance_cm)) =
    (angle.trim().to_float(), rest.cut(' ').0.to_float()) else panic("no numbers in {text}")
  expect 0.0 <= degrees < 360.0

  // The carpet's center is at (50, 50), and y grows downward.
  cell_cm = F64(width_cm) / 100.0
  across = (F64(spot.x) - 49.5) * cell_cm - distance_cm * degrees.to_radians().sin()
  along = (F64(spot.y) - 49.5) * cell_cm + distance_cm * degrees.to_radians().cos()
  (across * across + along * along).sqrt()
}

test "a place is a distance, and an angle that goes clockwise from the top" {
  expect place(Point { x: 80, y: 19 }, 200) == " 45.0°, 86 cm from the center"
  expect place(Point { x: 19, y: 80 }, 1000) == "225.0°, 431 cm from the center"
}

test "every place that a child could be sent to is given to within a centimeter" {
  width_cm = each(50, 200, 330, 1000)
  margin = 2000 / width_cm + 2
  for y in -margin..grid.side + margin {
    for x in -margin..grid.side + margin {
      spot = Point { x, y }
      expect miss_cm(place(spot, width_cm), spot, width_cm) < 1.0
    }
  }
}

test "each child of each round is listed with the place of their own spot" {
  (width_cm, reach_cm) = each((60, 40), (200, 75), (700, 200))
  var screen = Screen(Design { ..sample.design(), width_cm, reach_cm })
  rounds = copy screen.app.project.plan.rounds
  expect rounds.size > 1
  for round, posts in rounds {
    text = screen.press(if round == 0 { "4" } else { right })
    expect text.contains("Round {round + 1} of {rounds.size}")
    expect text.contains("6 children, reaching {reach_cm} cm")
    rows = text.lines().filter(line => line.ends_with(" cm from the center"))
    expect rows.size == posts.size
    for child, row in rows {
      [.., number, angle, distance, _, _, _, _] = row.words().list() else panic("a short row")
      expect number == "{child + 1}"
      expect miss_cm("{angle} {distance}", posts[child].spot, width_cm) < 1.0
    }
  }
}

// On a screen of this size, half of a character is exactly one cell, so the picture loses nothing.
// It has room around the carpet for a whole spot and one more cell.
fn exact_screen(design: Design) -> (Screen, Int) {
  margin = (4000).ceil_div(design.width_cm) + 1
  rows = grid.radius + margin
  var screen = Screen(design, (2 * rows + 38, rows + 3))
  _ = screen.press("4")
  (screen, margin)
}

// What can be read from the picture: the color of each point that has no writing over it, the
// children's numbers and the marks. Writing is at the point of its first character's top half.
data Picture { colors: Map<Point, tui.Color>, labels: List<(Point, Text)>, marks: List<Point> }

fn Picture.read(frame: Frame, margin: Int) -> Picture {
  var picture = Picture { colors: Map(), labels: [], marks: [] }
  for row, runs in frame.runs()[1..frame.rows - 2] {
    var x = -margin
    y = 2 * row - margin
    for run in runs {
      if run.style == common.marker { picture.labels.push((Point { x, y }, run.text)) }
      for glyph in run.text.chars {
        if glyph == '×' and run.style == common.warning { picture.marks.push(Point { x, y }) }
        if x < grid.side + margin and not run.style.bold {
          (front, back) = (run.style.color, run.style.background)
          expect glyph is ' ' | '▀' | '▄' | '█'
          picture.colors[Point { x, y }] = if glyph is '▀' | '█' { front } else { back }
          picture.colors[Point { x, y: y + 1 }] = if glyph is '▄' | '█' { front } else { back }
        }

        x += 1
      }
    }
  }

  picture
}

// Returns the color that the plan calls for, or none for bare floor. `chosen` is none for everyone.
fn due_color(project: Project, point: Point, round: Size, chosen: Size?) -> Rgb? {
  if point.cell() is some(cell) and project.plan.job_at[cell] is :laid(when, child) {
    shade = rgb((project.carpet.flower_at[cell] else panic("a laid cell is filled")).shade)
    if when == round and (chosen is none or chosen == child) { return shade }
    if when <= round { return common.faded(shade) }
  }

  child = try project.plan.rounds[round].find_where(post => {
    project.design.value.scale().kneels_on(post.spot, point)
  })

  if chosen is none or chosen == child { spot_color } else { common.faded(spot_color) }
}

// Every color that means petals or a spot.
const signals: List<tui.Color> = (Flower.all.map(flower => rgb(flower.shade)) + [spot_color])
  .flat_map(color => List.filled_by(2, i => if i == 0 { color } else { common.faded(color) }))
  .map(color => color.color())

fn expect_picture(picture: Picture, project: Project, round: Size, chosen: Size?) {
  expect picture.colors.size > grid.cell_count
  for point, color in picture.colors {
    if due_color(project, point, round, chosen) is some(due) {
      expect color == due.color()
    } else {
      expect not signals.has(color)
    }
  }
}

fn expect_basket(text: Str, project: Project, round: Size, chosen: Size?) {
  var cells = Map<Flower, Int>()
  for cell, job in project.plan.job_at {
    if job is :laid(when, child) and when == round and (chosen is none or chosen == child) {
      cells.increment(project.carpet.flower_at[cell] else panic("a laid cell is filled"))
    }
  }

  expect Flower.all.count(flower => text.contains("██ {flower.title} ")) == cells.size
  for flower, count in cells {
    weight = common.weight(shopping.grams_for(flower, count, project.design.width_cm))
    expect text.lines()
      .any(line => line.contains("██ {flower.title} ") and line.ends_with(" {weight}"))
  }
}

// The first has several flowers in a round, and the second has a region that's out of reach. The
// third lays that region in parts.
fn walked_designs() -> List<Design> {
  rings = Design { ..filled([ring(0, 6), ring(6, 45), ring(45, 50)]), width_cm: 300, team: 3 }
  [Design { ..sample.design(), team: 4 }, rings, Design { ..rings, lays_in_parts: true }]
}

test "in each round, each child is shown their own patch, spot and flowers, and what's finished" {
  var (screen, margin) = exact_screen(walked_designs()[each(0, 1, 2)])
  project = copy screen.app.project
  expect project.plan.rounds.size > 1
  for round, posts in project.plan.rounds {
    for row in 0..=posts.size {
      chosen = Size.of(row - 1)
      frame = screen.frame()
      expect_picture(Picture.read(frame, margin), project, round, chosen)
      expect_basket(frame.text(), project, round, chosen)
      screen.session.send_keys(if row < posts.size { down } else { right })
    }
  }
}

test "each child's number is written on their own spot" {
  var (screen, margin) = exact_screen(walked_designs()[each(0, 1, 2)])
  for posts in copy screen.app.project.plan.rounds {
    labels = Picture.read(screen.frame(), margin).labels
    expect labels.size == posts.size
    for child, post in posts {
      expect labels.any(((at, text)) => {
        text == "{child + 1}" and at.x == post.spot.x and at.y <= post.spot.y <= at.y + 1
      })
    }

    _ = screen.press(right)
  }
}

test "any design's rounds are shown as they were planned" (
  layers: [Layer; 3],
  team: plan.TeamSize,
  picks: (u8, u8),
) {
  var (screen, margin) = exact_screen(Design { layers: sample.design().layers + layers, team })
  project = copy screen.app.project
  if project.plan.rounds.is_empty() { return }
  round = picks.0 % project.plan.rounds.size
  row = picks.1 % (project.plan.rounds[round].size + 1)
  screen.app.lay = LayPage { round, row }
  frame = screen.frame()
  expect_picture(Picture.read(frame, margin), project, round, Size.of(row - 1))
  expect_basket(frame.text(), project, round, Size.of(row - 1))
}

test "each unreachable region has a mark on it and is counted, and no other has one" {
  // Of these slices that meet in the middle, some are given up so that the rest can be laid.
  slices = shapes.Shape { kind: :arc, inner: 0, outer: 50, repeats: each(5, 12) }
  var (screen, margin) = exact_screen(filled([slices]))
  project = copy screen.app.project
  marks = Picture.read(screen.frame(), margin).marks
  marked = project.carpet.regions.filter(
    region => region.cells.any(cell => project.plan.job_at[cell] is :unreachable)
  )
  expect 0 < marked.size < slices.repeats and screen.press("").contains("× {marked.size} too far")
  expect marks.all(mark => marked.any(region => is_on(mark, region.cells)))
  expect marked.all(region => marks.any(mark => is_on(mark, region.cells)))
}

fn is_on(mark: Point, cells: [grid.Cell]) -> Bool {
  cells.any(cell => cell % 100 == mark.x and mark.y <= cell / 100 <= mark.y + 1)
}

// Returns the flowers that keys alone can bring into view, without leaving this round or child.
fn readable_flowers(screen: Screen) -> Set<Flower> {
  var seen = Set<Flower>()
  for event in screen.session.active_events().filter(event => event is :key(_, _)) {
    var tried = copy screen
    for _ in Flower.all {
      text = tried.frame().text()
      if tried.app.page != screen.app.page
          or tried.app.lay != screen.app.lay
          or tried.app.project.design.value != screen.app.project.design.value {
        break
      }

      seen.extend(Flower.all.filter(flower => text.contains("██ {flower.title} ")))
      tried.session.send_event(event)
    }
  }

  seen
}

test "a round's sixteen flowers can all be read on the smallest screen, without a mouse" {
  var screen = Screen(Design { layers: [every_flower_border(40)] })
  expect screen.press("4").contains("Round 1 of 1")
  expect readable_flowers(screen).size == 16
}

test "whoever is selected, keys bring each of their flowers into view on the smallest screen" {
  // The disc is too wide at the larger width. The warning about it, or its measure, takes up rows.
  layers = filled([ring(0, 40)]).layers + [every_flower_border(40)]
  (width_cm, lays_in_parts) = each((100, false), (200, false), (200, true))
  var screen = Screen(Design { layers, width_cm, team: each(1, 40), lays_in_parts })
  last_round = screen.app.project.plan.rounds.size - 1
  row = each(0, 1)
  _ = screen.press("4{right.repeat(last_round)}{down.repeat(row)}")

  project = screen.app.project
  var due = Set<Flower>()
  for cell, job in project.plan.job_at {
    if job is :laid(round, child) and round == last_round and (row == 0 or child == row - 1) {
      due.add(project.carpet.flower_at[cell] else panic("a laid cell is filled"))
    }
  }

  expect readable_flowers(screen) == due
}

// Returns the two figures of the "Part" line, if there is one.
fn measure_in(text: Str) -> (Int, Int)? {
  line = (try text.cut_text("Part: ").1).cut('\n').0
  [least, "to", greatest, "cm", "from", "the", "center"] =
    line.words().list() else panic("it says {line}")
  (least.to_int() else panic("no number"), greatest.to_int() else panic("no number"))
}

// Presses s, and returns each round's measure for everyone.
fn measures_of(design: Design) -> List<(Int, Int)?> {
  var screen = Screen(design)
  var measures: List<(Int, Int)?> = [measure_in(screen.press("4s"))]
  for _ in 1..screen.app.project.plan.rounds.size { measures.push(measure_in(screen.press(right))) }
  measures
}

test "a disc's parts run from its center, which isn't laid last, to its edge" {
  (width_cm, least, greatest) = each((120, 1, 60), (300, 2, 150))
  measures =
    measures_of(disc(:red_rose, width_cm)).map(each => each else panic("a round has no measure"))
  expect measures.map(each => each.0).min() == least
    and measures.map(each => each.1).max() == greatest
  expect measures[measures.size - 1].0 > least
}

expect measures_of(sample.design()) == [none, none, none]

// Works in whole numbers. A distance rounds to the first `cm` that's less than half a centimeter
// short of it.
fn due_measure(cells: [grid.Cell], width_cm: Int) -> (Int, Int)? {
  rounded = cells.map(cell => {
    (across, along) = (2 * (cell % 100) - 99, 2 * (cell / 100) - 99)
    var cm = 0
    while (100 * (2 * cm + 1)).pow(2) < (across * across + along * along) * width_cm * width_cm {
      cm += 1
    }

    cm
  })

  (try rounded.min(), try rounded.max())
}

test "a child's measure is for their own cells of regions in parts, and no others" {
  var petals = disc(:fern, 150)
  shape = shapes.Shape { kind: :petal, inner: 6, outer: 32, repeats: 8, girth: 80 }
  petals.layers.push(Layer.patterned(shape, [:red_rose]))

  // At 350 cm, most of the sample's children have no part.
  var screen = Screen(each(petals, Design { ..sample.design(), width_cm: 350 }))
  wide = screen.app.project.plan.job_at.map(job => job is :unreachable)
  var text = screen.press("4s")
  project = copy screen.app.project
  for round, posts in project.plan.rounds {
    for row in 0..=posts.size {
      var cells = List<grid.Cell>()
      for cell in 0..grid.cell_count {
        if wide[cell]
            and project.plan.job_at[cell] is :laid(when, child)
            and when == round
            and (row == 0 or child == row - 1) {
          cells.push(cell)
        }
      }

      expect measure_in(text) == due_measure(cells, project.design.width_cm)
      text = screen.press(if row < posts.size { down } else { right })
    }
  }
}

test "the lines on wide regions, and every key, show in full at 10 m on the smallest screen" {
  // A failed save takes one row.
  var screen =
    Screen(Design { ..sample.design(), width_cm: 1000, team: each(6, 40) }, (80, each(24, 23)))
  whole = screen.press("4")
  expect whole.contains("× 27 too far") and whole.contains("in parts.") and not whole.contains("…")
  expect screen.press("s").contains(" ₹26,796 ")

  // The rim is laid whole. The last round with a part has the longest figures.
  project = copy screen.app.project
  var round = 0
  for cell, job in project.plan.job_at {
    if job is :laid(when, _) and project.plan.value.has_wide_region_at(project.carpet.value, cell) {
      round = max(round, when)
    }
  }

  screen.app.lay = LayPage { round }
  var longest_cm = 0
  for child, post in project.plan.rounds[round] {
    text = screen.press(down)
    expect text.contains("Wide regions: 27 in parts") and not text.contains("…")
    expect text.contains("{child + 1}  {place(post.spot, 1000)}")
    expect text.lines().last()?.trim()
      == "←→ round  ↑↓ child  < > scroll flowers  + - reach  [ ] team size  s whole/parts"
    if measure_in(text) is some((least, _)) { longest_cm = max(longest_cm, least) }
  }

  expect longest_cm >= 100
}
