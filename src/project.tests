import ./fixtures { beaded, disc }
import ./flowers { Flower }
import ./grid { WidthCm }
import ./reach { ReachCm }
import ./sample
import ./screens { Screen, right }

fn sample_at(width_cm: WidthCm, reach_cm: ReachCm) -> Project {
  Project.new(Design { ..sample.design(), width_cm, reach_cm })
}

test "widening the sample gives up two petals at most, and they stay on the list" {
  var screen = Screen(sample.design())
  text = screen.press("{right.repeat(15)}3")
  marked = screen.app.project.unreachable.size
  expect screen.app.project.design.width_cm == 350 and 1 <= marked <= 2
  expect text.contains("× {marked} too far") and text.contains("₹3,286")
}

test "few of the sample's regions are marked where they block each other" {
  (width_cm, reach_cm, most) = each((250, 60, 2), (500, 75, 3), (400, 75, 4))
  expect sample_at(width_cm, reach_cm).unreachable.size <= most
}

expect sample_at(200, 60).unreachable.size == 1

test "the sample as it starts has no marks, and takes three rounds" {
  project = sample_at(200, 75)
  expect project.unreachable.is_empty() and project.plan.rounds.size == 3
}

test "a disc that's too wide is marked, and leaves nothing to lay" {
  project = Project.new(disc(:red_rose, 120))
  expect project.unreachable.size == 1 and project.plan.rounds.is_empty()
}

test "a design gets the same marks however it was come to, and whatever the team's size" {
  var screen = Screen(sample_at(340, 70).design.value)
  _ = screen.press("{right}4++u[[")
  expect screen.app.project.unreachable == sample_at(350, 75).unreachable
}

test "a disc that's too wide loses its mark on every page once it's laid in parts" {
  var screen = Screen(disc(:red_rose, 120))
  expect screen.press("3").contains("Red rose          1.019 kg")
  before = screen.press("4")
  expect ["× 1 too far", "Nothing to lay", "Wide regions: whole", "press s"].all(
    text => before.contains(text)
  )

  after = screen.press("s")
  expect after.contains(" ₹408 ") and after.contains("Wide regions: 1 in parts")
  expect after.contains("Round 1 of 2") or after.contains("Round 1 of 3")
  for page in ["1", "2", "4", "3"] { expect not screen.press(page).contains("×") }
  expect screen.press("").contains("Red rose          1.019 kg")
}

test "the switch is an edit, which can be undone, redone or switched back" {
  var screen = Screen(disc(:red_rose, 120))
  whole = screen.press("4")
  in_parts = screen.press("s")
  expect screen.app.project.was_edited()
  expect screen.press("u") == whole and screen.press("U") == in_parts and screen.press("s") == whole
}

test "the switch changes nothing in a plan that has no marks" {
  var screen = Screen(sample.design())
  expect screen.press("4s").contains("Wide regions: 0 in parts")
  expect screen.app.project.plan.value == sample_at(200, 75).plan.value
}

test "the background of eight petals is laid in parts, until the reach is long enough" {
  var screen = Screen(disc(:fern, 150))
  expect screen.press("p2{right.repeat(3)}\te\r4").contains("× 1 too far")
  text = screen.press("s")
  expect text.contains(" ₹186 ") and text.contains("Wide regions: 1 in parts")
  farther = screen.press("+++++")
  expect farther.contains("Wide regions: 0 in parts") and farther.contains("Round 1 of 2")
}

test "a 3 m disc takes ten rounds at most, and one child can lay it too" {
  var screen = Screen(disc(:red_rose, 300))
  expect screen.press("4s").contains(" ₹2,547 ") and screen.app.project.plan.rounds.size <= 10
  text = screen.press("[[[[[")
  expect text.contains("1 child")
    and text.contains("Wide regions: 1 in parts")
    and not text.contains("×")
}

test "a 10 m disc stays marked in parts at a reach of 35 cm, but not at 40" {
  var screen = Screen(Design { ..disc(:red_rose, 1000), reach_cm: 35 })
  stuck = screen.press("4s")
  expect ["× 1 too far", "Nothing to lay", "Wide regions: 0 in parts"].all(
    text => stuck.contains(text)
  )
  expect stuck.contains("× is out of reach") and not stuck.contains("press s")

  text = screen.press("+")
  expect text.contains(" ₹28,296 ")
    and text.contains("Wide regions: 1 in parts")
    and not text.contains("×")
}

test "a region that stays marked isn't counted as in parts" {
  var screen = Screen(Design { ..beaded(8), width_cm: 850, reach_cm: 35 })
  expect screen.press("4").contains("× 6 too far")
  text = screen.press("s")
  expect text.contains("× 1 too far") and text.contains("Wide regions: 5 in parts")
}

test "the same regions are in parts however the design was come to" {
  var screen = Screen(sample_at(340, 70).design.value)
  _ = screen.press("4s1{right}4++u[[")
  expect screen.app.project.plan.wide == Set.of(
    sample_at(350, 75).unreachable.filter_map(anchor => screen.app.project.carpet.region_at[anchor])
  )
}

test "the switch leaves the shopping list and the substitutes alone" {
  whole = sample_at(each(200, 350, 1000), each(30, 75))
  in_parts = Project.new(Design { ..whole.design.value, lays_in_parts: true })
  expect in_parts.items == whole.items and in_parts.offers == whole.offers
}

test "marking flowers as sold out changes no weight, cost or laying order" {
  (width_cm, lays_in_parts) = each((200, false), (350, false), (350, true))
  var screen = Screen(Design { ..sample.design(), width_cm, lays_in_parts })
  before = copy screen.app.project
  _ = screen.press("2psjsos")
  after = screen.app.project
  expect after.design.sold_out == Set.of([Flower.fern, :vadamalli, :tulsi])
  expect after.items == before.items and after.plan.value == before.plan.value
}

test "after prices change, and are undone or redone, all is as if the design had been opened" {
  var screen = Screen(Design { ..sample.design(), width_cm: 350, lays_in_parts: true })
  for keys in ["2m+", "s", "4]", "2<", "u", "u", "u", "U"] {
    _ = screen.press(keys)
    (kept, opened) = (screen.app.project, Project.new(screen.app.project.design.value))
    expect kept.items == opened.items and kept.offers == opened.offers
    expect kept.carpet.value == opened.carpet.value and kept.plan.value == opened.plan.value
  }
}
