// The children only see the screen, so these tests read it and set it against the checked plan.
import /src/design { Design }
import /src/sample
import /src/screens { Screen, right }

// Follows a place as a child would, with a protractor and a tape measure. Returns how many
// centimeters that ends up from the spot.
fn miss_cm(text: Str, spot: Point, width_cm: Int) -> F64 {
  (angle, some(rest)) = text.cut_text("°, ") else panic("no angle in {text}")
  (some(degrees), some(distance_cm)) =
    (angle.trim().to_float(), rest.cut(' ').0.to_float()) else panic("no numbers in {text}")
  expect 0.0 <= degrees < 360.0

  // The carpet's center is at (50, 50), and y grows downward.
  cell_cm = F64(width_cm) / 100.0
  across = (F64(spot.x) - 49.5) * cell_cm - distance_cm * degrees.to_radians().sin()
  along = (F64(spot.y) - 49.5) * cell_cm + distance_cm * degrees.to_radians().cos()
  (across * across + along * along).sqrt()
}

test "a place is a distance, and an angle that goes clockwise from the top" {
  expect place(Point { x: 80, y: 19 }, 200) == " 45.0°, 86 cm from the center"
  expect place(Point { x: 19, y: 80 }, 1000) == "225.0°, 431 cm from the center"
}

test "every place that a child could be sent to is given to within a centimeter" {
  width_cm = each(50, 200, 330, 1000)
  margin = 2000 / width_cm + 2
  for y in -margin..grid.side + margin {
    for x in -margin..grid.side + margin {
      spot = Point { x, y }
      expect miss_cm(place(spot, width_cm), spot, width_cm) < 1.0
    }
  }
}

test "each child of each round is listed with the place of their own spot" {
  (width_cm, reach_cm) = each((60, 40), (200, 75), (700, 200))
  var screen = Screen(Design { ..sample.design(), width_cm, reach_cm })
  rounds = copy screen.app.project.plan.rounds
  expect rounds.size > 1
  for round, spots in rounds {
    text = screen.press(if round == 0 { "4" } else { right })
    expect text.contains("Round {round + 1} of {rounds.size}")
    expect text.contains("6 children, reaching {reach_cm} cm")
    rows = text.lines().filter(line => line.ends_with(" cm from the center"))
    expect rows.size == spots.size
    for child, row in rows {
      [.., number, angle, distance, _, _, _, _] = row.words().list() else panic("a short row")
      expect number == "{child + 1}"
      expect miss_cm("{angle} {distance}", spots[child], width_cm) < 1.0
    }
  }
}
