// What the screen shows, and what each key does.
import extra/term_ui as ui
import ./app { App }
import ./dialogs
import ./lanes_view

// This runs again after every key, so it only changes the state inside a handler.
pub fn show(edit app: App) {
  // A notice lasts until the next key.
  ui.intercept_keys(_ => {
    app.notice = none
    false
  })

  if app.lane() is none {
    welcome()
  } else {
    ui.with_size((columns, rows) => lanes_view.show(edit app, columns, rows))
  }

  if app.dialog is none { dialogs.notice_line(app) } else { ui.label("") }
  shortcuts(edit app)
  ui.key_help()
  dialogs.show(edit app)
}

fn welcome() {
  ui.panel("Desktop Layer Stacker", height: :fill, gap: 1, padding: (2, 1), () => {
    ui.text("Press n to make a lane for a team, and then a to add layers to it.")
    ui.text(
      "A layer is a file named NAME.layer in this folder. Press l to load new ones, and ? to see what goes in them."
    )
  })
}

// These work wherever the focus is, so that layers can be moved while looking at their files.
fn shortcuts(edit app: App) {
  if ui.is_pressed(:char('+'), help: "raise") or ui.is_pressed(:up, mods: :shift) {
    app.move_layer(:up)
  }

  if ui.is_pressed(:char('-'), help: "lower") or ui.is_pressed(:down, mods: :shift) {
    app.move_layer(:down)
  }

  if ui.is_pressed(:char('a'), help: "add") { app.open(:add_layer) }
  if ui.is_pressed(:char('x')) { app.remove_layer() }
  if ui.is_pressed(:char('n')) { app.open(:team_name(:new)) }
  if ui.is_pressed(:char('c')) { app.open(:team_name(:duplicate)) }
  if ui.is_pressed(:char('m')) { app.open(:team_name(:rename)) }
  if ui.is_pressed(:char('D')) { app.delete_team() }
  if ui.is_pressed(:char('r'), help: "repair") { app.repair() }
  if ui.is_pressed(:char('u'), help: "undo") { app.undo() }
  if ui.is_pressed(:char('l')) { app.reload() }
  if ui.is_pressed(:char('?'), help: "help") { app.dialog = :help }
  if ui.is_pressed(:char('q'), help: "quit") { ui.quit() }
}
