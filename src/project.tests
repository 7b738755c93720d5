import ./fixtures { filled, ring }
import ./grid { WidthCm }
import ./reach { ReachCm }
import ./sample
import ./screens { Screen, right }

fn sample_at(width_cm: WidthCm, reach_cm: ReachCm) -> Project {
  Project.new(Design { ..sample.design(), width_cm, reach_cm })
}

test "widening the sample gives up two petals at most, and they stay on the list" {
  var screen = Screen(sample.design())
  text = screen.press("{right.repeat(15)}3")
  marked = screen.app.project.unreachable.size
  expect screen.app.project.design.width_cm == 350 and 1 <= marked <= 2
  expect text.contains("× {marked} too far") and text.contains("₹3,286")
}

test "few of the sample's regions are marked where they block each other" {
  (width_cm, reach_cm, most) = each((250, 60, 2), (500, 75, 3), (400, 75, 4))
  expect sample_at(width_cm, reach_cm).unreachable.size <= most
}

expect sample_at(200, 60).unreachable.size == 1

test "the sample as it starts has no marks, and takes three rounds" {
  project = sample_at(200, 75)
  expect project.unreachable.is_empty() and project.plan.rounds.size == 3
}

test "a disc that's too wide is marked, and leaves nothing to lay" {
  var design = Design { ..filled([ring(0, 50)]), width_cm: 120 }
  design.replace_flower(:fern, :red_rose)
  project = Project.new(design)
  expect project.unreachable.size == 1 and project.plan.rounds.is_empty()
}

test "a design gets the same marks however it was come to, and whatever the team's size" {
  var screen = Screen(sample_at(340, 70).design.value)
  _ = screen.press("{right}4++u[[")
  expect screen.app.project.unreachable == sample_at(350, 75).unreachable
}
