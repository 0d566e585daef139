// What the screen shows, and what each key does.
import extra/term_ui as ui
import ./app { App }
import ./lanes_view
import ./styles

// This runs again after every key, so it only changes the state inside a handler.
pub fn show(edit app: App) {
  // A notice lasts until the next key.
  ui.intercept_keys(_ => {
    app.notice = none
    false
  })

  ui.with_size((columns, rows) => lanes_view.show(edit app, columns, rows))
  notice_line(app)
  shortcuts(edit app)
  ui.key_help()
}

fn notice_line(app: App) {
  notice = app.notice else return ui.label("")
  ui.text(notice.text, style: if notice.is_bad { styles.bad } else { styles.good })
}

// These work wherever the focus is, so that layers can be moved while looking at their files.
fn shortcuts(edit app: App) {
  if ui.is_pressed(:char('+'), help: "raise") or ui.is_pressed(:up, mods: :shift) {
    app.move_layer(:up)
  }

  if ui.is_pressed(:char('-'), help: "lower") or ui.is_pressed(:down, mods: :shift) {
    app.move_layer(:down)
  }

  if ui.is_pressed(:char('r'), help: "repair") { app.repair() }
  if ui.is_pressed(:char('u'), help: "undo") { app.undo() }
  if ui.is_pressed(:char('l')) { app.reload() }
  if ui.is_pressed(:char('q'), help: "quit") { ui.quit() }
}
