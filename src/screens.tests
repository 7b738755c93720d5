// Runs the view with no terminal, for the tests of the pages.
import extra/term_ui as ui
import extra/tui { Frame }
import ./app { App }
import ./design { Design }
import ./flowers { Flower }
import ./shapes { Shape }
import ./view

pub const up = "\x1b[A"
pub const down = "\x1b[B"
pub const right = "\x1b[C"
pub const left = "\x1b[D"
pub const shift_right = "\x1b[1;2C"
pub const shift_tab = "\x1b[Z"

pub data Screen { app: App, session: ui.Session }

pub fn Screen.new(take design: Design, size: (Int, Int) = (80, 24)) -> Screen {
  Screen { app: App.new(design), session: ui.Session.new(size) }
}

pub fn Screen.frame(edit self) -> Frame {
  @session.render((edit provider) => with ui.View = edit provider { view.show(edit @app) })
}

// Types these keys, and returns the text on the screen.
pub fn Screen.press(edit self, keys: Str) -> Text {
  @session.send_keys(keys)
  @frame().text()
}

pub fn Screen.shapes(self) -> List<Shape> { @app.project.design.layers.map(layer => layer.shape) }

pub fn Screen.region_flowers(self) -> List<Flower?> {
  @app.project.carpet.regions.map(region => @app.project.carpet.flower_at[region.anchor])
}
