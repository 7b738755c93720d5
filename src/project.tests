// What's worked out from a design, and that it doesn't depend on the edits that led there.
import ./fixtures { disc }
import ./flowers { Flower }
import ./grid { WidthCm }
import ./reach { ReachCm }
import ./sample
import ./screens { Screen, right }

fn sample_at(width_cm: WidthCm, reach_cm: ReachCm) -> Project {
  Project.new(Design { ..sample.design(), width_cm, reach_cm })
}

test "widening the sample gives up two petals at most, and they stay on the list" {
  var screen = Screen(sample.design())
  text = screen.press("{right.repeat(15)}3")
  marked = screen.app.project.unreachable.size
  expect screen.app.project.design.width_cm == 350 and 1 <= marked <= 2
  expect text.contains("× {marked} too far") and text.contains("₹3,286")
}

test "few of the sample's regions are marked where they block each other" {
  (width_cm, reach_cm, most) = each((250, 60, 2), (500, 75, 3), (400, 75, 4))
  expect sample_at(width_cm, reach_cm).unreachable.size <= most
}

expect sample_at(200, 60).unreachable.size == 1

test "the sample as it starts has no marks, and takes three rounds" {
  project = sample_at(200, 75)
  expect project.unreachable.is_empty() and not project.plan.job_at.has(:unreachable)
  expect project.plan.rounds.size == 3
}

test "a disc that's too wide is marked, and leaves nothing to lay" {
  project = Project.new(disc(:red_rose, 120))
  expect project.unreachable.size == 1 and project.plan.rounds.is_empty()
}

test "a design gets the same marks however it was come to, and whatever the team's size" {
  var screen = Screen(sample_at(340, 70).design.value)
  _ = screen.press("{right}4++u[[")
  expect screen.app.project.unreachable == sample_at(350, 75).unreachable
}

test "the same regions are in parts however the design was come to" {
  var screen = Screen(sample_at(340, 70).design.value)
  _ = screen.press("4s1{right}4++u[[")
  expect screen.app.project.plan.wide == Set.of(
    sample_at(350, 75).unreachable.filter_map(anchor => screen.app.project.carpet.region_at[anchor])
  )
}

test "laying in parts leaves the shopping list and the substitutes alone" {
  whole = sample_at(each(200, 350, 1000), each(30, 75))
  in_parts = Project.new(Design { ..whole.design.value, lays_in_parts: true })
  expect in_parts.items == whole.items and in_parts.offers == whole.offers
}

test "marking flowers as sold out changes no weight, cost or laying order" {
  (width_cm, lays_in_parts) = each((200, false), (350, false), (350, true))
  var screen = Screen(Design { ..sample.design(), width_cm, lays_in_parts })
  before = copy screen.app.project
  _ = screen.press("2psjsos")
  after = screen.app.project
  expect after.design.sold_out == Set.of([Flower.fern, :vadamalli, :tulsi])
  expect after.items == before.items and after.plan.value == before.plan.value
}

test "after prices change, and are undone or redone, all is as if the design had been opened" {
  var screen = Screen(Design { ..sample.design(), width_cm: 350, lays_in_parts: true })
  for keys in ["2m+", "s", "4]", "2<", "u", "u", "u", "U"] {
    _ = screen.press(keys)
    (kept, opened) = (screen.app.project, Project.new(screen.app.project.design.value))
    expect kept.items == opened.items and kept.offers == opened.offers
    expect kept.carpet.value == opened.carpet.value and kept.plan.value == opened.plan.value
  }
}
