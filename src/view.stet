// The frame around the pages, and the keys that work on all of them.
import extra/term_ui as ui
import extra/tui { Run, Style }
import ./app { App, Page }
import ./pages/common
import ./shopping

// This runs again after every key or timer, so it changes the state only inside a handler.
pub fn show(edit app: App) {
  header(app)
  match app.page {
    :draw => app.draw.show(edit app.project)
    :fill => app.fill.show(edit app.project)
    :buy => app.buy.show(edit app.project)
    :lay => app.lay.show(edit app.project)
  }

  for page in Page.all {
    if ui.is_pressed(:char(page.key)) { app.page = page }
  }

  if ui.is_pressed(:char('u')) { app.project.undo() }
  if ui.is_pressed(:char('U')) { app.project.redo() }
  if ui.is_pressed(:char('q')) { ui.quit() }
}

fn header(app: App) {
  var tabs: List<Run> = [Run { text: "Pookkalam", style: Style { bold: true } }]
  for page in Page.all {
    tabs.push(Run { text: " {page.key} {page.title} ", style: Style { reverse: page == app.page } })
  }

  ui.row(gap: 1, () => {
    ui.styled_text(tabs, wraps: false)
    ui.spacer()
    if app.project.unreachable.is_empty() {
      ui.label(common.money(shopping.total_rupees(app.project.items)))
    } else {
      ui.label("× {app.project.unreachable.size} too far", style: common.warning)
    }

    common.key_row([("u U", "undo/redo"), ("q", "quit")])
  })
}
