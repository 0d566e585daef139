// What the screen shows, and what each key does.
import extra/term_ui as ui
import ./app { App, Tab }
import ./dialogs
import ./files_view
import ./lanes_view
import ./needs_view
import ./styles
import ./survey { Survey }

// This runs again after every key, so it only changes the state inside a handler.
pub fn show(edit app: App) {
  // A notice lasts until the next key.
  ui.intercept_keys(_ => {
    app.notice = none
    false
  })

  if app.lane() is none {
    welcome()
  } else {
    ui.with_size((columns, rows) => {
      lanes_view.show(edit app, columns, rows)
      lower_panel(edit app)
    })
  }

  if app.dialog is none { dialogs.notice_line(app) } else { ui.label("") }
  shortcuts(edit app)
  ui.key_help()
  dialogs.show(edit app)
}

fn welcome() {
  ui.panel("Desktop Layer Stacker", height: :fill, gap: 1, padding: (2, 1), () => {
    ui.text("Press n to make a lane for a team, and then a to add layers to it.")
    ui.text(
      "A layer is a file named NAME.layer in this folder. Press l to load new ones, and ? to see what goes in them."
    )
  })
}

// Each tab calls its list "rows", so that the focus stays there when the tab changes.
fn lower_panel(edit app: App) {
  shown = app.survey() else return
  title = Tab.all.map(tab => tab_title(app, shown.value, tab)).join(" ")
  ui.panel(title, height: :fill, () => match (app.tab, shown.verdict) {
    (:files, _) => {
      if app.browser.rows.value.is_empty() { ui.label("No files.", style: styles.muted) }
      files_view.show(edit app, shown.value)
    }
    (_, :unknown(names)) => needs_view.show_unloaded(app, names)
    (:broken, _) => needs_view.show_broken(edit app, shown.value)
    (:rules, _) => needs_view.show_rules(edit app, shown.value)
  })
}

fn tab_title(app: App, shown: Survey, tab: Tab) -> Text {
  options = app.browser.options
  detail: Text = match tab {
    :files if options.query.is_empty() => options.filter.title
    :files => "{options.filter.title}, matching {options.query}"
    _ if shown.verdict is :unknown(_) => "?"
    :broken => "{shown.broken_count()}"
    :rules => "{shown.rules.size}"
  }

  text = "{tab.key} {tab.title} ({detail})"
  if tab == app.tab { "[{text}]" } else { " {text} " }
}

// These work wherever the focus is, so that layers can be moved while looking at their files.
fn shortcuts(edit app: App) {
  if ui.is_pressed(:char('+'), help: "raise") or ui.is_pressed(:up, mods: :shift) {
    app.move_layer(:up)
  }

  if ui.is_pressed(:char('-'), help: "lower") or ui.is_pressed(:down, mods: :shift) {
    app.move_layer(:down)
  }

  if ui.is_pressed(:char('a'), help: "add") { app.open(:add_layer) }
  if ui.is_pressed(:char('x')) { app.remove_layer() }
  if ui.is_pressed(:char('n')) { app.open(:team_name(:new)) }
  if ui.is_pressed(:char('c')) { app.open(:team_name(:duplicate)) }
  if ui.is_pressed(:char('m')) { app.open(:team_name(:rename)) }
  if ui.is_pressed(:char('D')) { app.open(:delete_team) }
  if ui.is_pressed(:char('r'), help: "repair") { app.repair() }
  if ui.is_pressed(:char('e'), help: "export") { app.export() }
  if ui.is_pressed(:char('E')) { app.export_sheet() }
  if ui.is_pressed(:char('u'), help: "undo") { app.undo() }
  if ui.is_pressed(:char('l')) { app.reload() }
  for tab in Tab.all {
    if ui.is_pressed(:char(tab.key)) { app.select_tab(tab) }
  }

  if ui.is_pressed(:char('f')) { app.cycle_filter() }
  if ui.is_pressed(:char('/')) { app.open(:search) }
  if not app.browser.options.query.is_empty() and ui.is_pressed(:escape) { app.search("") }
  if ui.is_pressed(:char('?'), help: "help") { app.dialog = :help }
  if ui.is_pressed(:char('q'), help: "quit") { ui.quit() }
}
