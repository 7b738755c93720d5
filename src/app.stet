// The state of the interface.
import ./design { Design }
import ./pages/buy { BuyPage }
import ./pages/draw { DrawPage }
import ./pages/fill { FillPage }
import ./pages/lay { LayPage }
import ./project { Project }

pub table Page | key: Char | title: Str {
  draw         | '1'       | "Draw"
  fill         | '2'       | "Fill"
  buy          | '3'       | "Buy"
  lay          | '4'       | "Lay"
}

pub data App {
  project: Project,
  page: Page = :draw,
  draw: DrawPage = DrawPage {},
  fill: FillPage = FillPage {},
  buy: BuyPage = BuyPage {},
  lay: LayPage = LayPage {},
}

pub fn App.new(take design: Design) -> App { App { project: Project.new(design) } }
