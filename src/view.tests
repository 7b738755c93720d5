// What takes in several pages: a first carpet, marks, undo, and fitting the screen.
import ./design { Design }
import ./fixtures { bordered, disc, ring, unfilled }
import ./flowers { Flower, Prices }
import ./sample
import ./screens { Screen, down }

test "the first carpet in README.md is priced and laid as it says" {
  var screen = Screen(sample.design())
  list = screen.press("Nyp2\te\r3")
  expect list.contains("Red rose             598 g        ₹240")
  expect list.contains("↳ Cockscomb saves ₹101")
  rounds = screen.press("4")
  expect rounds.contains("Round 1 of 1") and rounds.contains("6 children, reaching 75 cm")
  expect rounds.count("cm from the center") == 6 and rounds.count("°, 70 cm from the center") == 6
}

test "an unreachable region is marked on every page, until the reach is long enough" {
  var screen = Screen(disc(none))
  _ = screen.press("2\r")
  text = screen.press(each("1", "2", "3", "4"))
  expect text.contains("× 1 too far") and text.count("×") > 20
  expect screen.press("4").contains("Nothing to lay")
  expect not screen.press("+".repeat(10)).contains("×")
}

test "a region that's too small to see is still marked" {
  var screen = Screen(Design { ..unfilled([ring(0, 1)]), width_cm: 1000, reach_cm: 30 })
  expect screen.press("2\r3").count("×") == 2
}

test "changes can be undone and redone, until a new one is made" {
  var screen = Screen(sample.design())
  _ = screen.press("NyNpuuu")
  expect screen.app.project.design.value == sample.design()
  _ = screen.press("UUU")
  expect screen.shapes().map(shape => shape.kind) == [:petal]
  _ = screen.press("urU")
  expect screen.shapes().map(shape => shape.kind) == [:ring]
}

test "no keys break the screen, and undo leads back to the start" (
  choices: [u8; 24],
  columns: u8,
  rows: u8,
) {
  var screen = Screen(sample.design())
  screen.session.resize((columns, rows / 4))
  _ = screen.frame()
  for choice in choices {
    var events = screen.session.active_events().filter(event => event is not :key(:char('q'), _))
    events.push(:key(:char('y'), :plain))  // N's question intercepts it, so it isn't listed.
    screen.session.send_event(events[choice % events.size])
    _ = screen.frame()
  }

  for _ in choices { screen.app.project.undo() }
  expect screen.app.project.design.value == sample.design()
}

test "nothing is cut off on the smallest screen, however large the numbers are" {
  // Cockscomb is the heaviest, and Yellow marigold has the longest name that can be offered.
  flower = each(Flower.cockscomb, Flower.yellow_jamanthi)
  prices = Prices { changed: Map.of_pairs([(flower, 99_999)]) }
  (width_cm, reach_cm) = each((1000, 200), (999, 30), (53, 200))
  var screen = Screen(Design { layers: bordered(flower), width_cm, reach_cm, team: 40, prices })
  for page in Page.all {
    for keys in ["{page.key}", down, down.repeat(40)] {
      expect not screen.press(keys).contains("…")
    }
  }
}
