// What the screen shows, and what each key does.
import extra/term_ui as ui
import ./app { App }
import ./picture { Viewport }

pub fn show(edit app: App) {
  ui.label("Pookkalam")
  ui.canvas((edit frame) => {
    Viewport { rows: max(frame.rows, 1) }.draw(edit frame, point => {
      is_covered = app.shapes.any(shape => shape.repeat_at(point) is not none)
      picture.rgb(if is_covered { 0xffd21f } else { 0x1c1815 })
    })
  })

  if ui.is_pressed(:char('q'), help: "quit") { ui.quit() }
  ui.key_help()
}
