// The boxes that open over the screen.
import extra/term_ui as ui
import ./app { App, Naming }
import ./files_view
import ./paths { PathId }
import ./styles

pub fn show(edit app: App) {
  match copy app.dialog else return {
    :team_name(naming) => team_name(edit app, naming)
    :delete_team => delete_team(edit app)
    :add_layer => add_layer(edit app)
    :search => search(edit app)
    :details(id) => details(edit app, id)
    :help => help(edit app)
  }
}

pub fn notice_line(app: App) {
  notice = app.notice else return ui.label("")
  ui.text(notice.text, style: if notice.is_bad { styles.bad } else { styles.good })
}

fn close_on_escape(edit app: App) {
  if ui.is_pressed(:escape) { app.dialog = none }
}

fn team_name(edit app: App, naming: Naming) {
  ui.dialog("team_name", naming.title, () => {
    if ui.text_input("name", edit app.typed, placeholder: "The team's name") {
      app.name_team(naming)
    }

    notice_line(app)
    ui.label("Enter accepts, Esc cancels", style: styles.muted)
    close_on_escape(edit app)
  })
}

// D has to ask first, since it's also how the Left arrow ends if a slow link splits it.
fn delete_team(edit app: App) {
  ui.dialog("delete_team", "Delete the lane of {app.lane()?.team else ""}?", () => {
    ui.label("Enter deletes it, Esc keeps it")
    if ui.is_pressed(:enter) { app.delete_team() }
    close_on_escape(edit app)
  })
}

fn add_layer(edit app: App) {
  ui.dialog("add_layer", "Add layers to {app.lane()?.team else ""}", width: :fixed(70), () => {
    if ui.text_input("name", edit app.typed, placeholder: "Type to narrow the list") {
      app.add_chosen_layer()
    }

    if ui.has_changed("typed", app.typed) { app.choice = 0 }

    names = app.addable_layers()
    problems = app.workspace.library.problems()
    app.choice = ui.list(
      "choices",
      names.size,
      app.choice,
      takes_focus: false,
      height: :fixed(10),
      at => {
        if problems.get(names[at]) is some(problem) {
          ui.label("{names[at]}: {problem}", style: styles.bad)
        } else {
          ui.label(names[at])
        }
      },
    )

    notice_line(app)
    action = if app.entry_point() == 0 { "puts it on top" } else { "adds it" }
    ui.label("Enter {action}, Esc closes", style: styles.muted)
    close_on_escape(edit app)
  })
}

fn search(edit app: App) {
  ui.dialog("search", "Find in the tree", () => {
    if ui.text_input("query", edit app.typed, placeholder: `Part of a name, or folder\name`) {
      app.search(app.typed)
      ui.focus("rows")
    }

    close_on_escape(edit app)
  })
}

fn details(edit app: App, id: PathId) {
  shown = app.survey() else return
  ui.dialog("details", "Who decides this path (Esc closes this)", width: :percent(90), () => {
    known = app.workspace.library.known
    files_view.details(known, shown.value, known.place(id))
    if ui.is_pressed(:enter) { app.dialog = none }
    close_on_escape(edit app)
  })
}

const help_text = """
  ← →    choose a team            + -  raise or lower the layer
  ↑ ↓    choose a layer or a row  a x  add a layer, or take it out
  n c    new team, or a copy      r    repair the order
  m D    rename or delete a team  u    undo
  l      load the folder again    e    export an order, or a circle
  q      quit (all is saved)      E    export all teams to one sheet

  Tab    go to the tree and back  f    all, contested or final files
  ← →    close or open a folder   /    find (Esc shows all again)
  Enter  who decides this path    •    marks what the last move changed
  1 2 3  files, broken, rules     +2   counts the copies that are hidden

  Each layer is a file NAME.layer, with lines like these:
    file 14.38 Windows\\System32\\msvcp140.dll     supplies a copy
    need 14.38 Windows\\System32\\msvcp140.dll     needs that copy
    folder Users\\Public\\Desktop                  supplies a folder
    delete Program Files\\Internet Explorer       hides it in lower layers
    gone Program Files\\Internet Explorer         needs nothing there
    pin top, or pin bottom                       needs to sit at that end
  """

fn help(edit app: App) {
  ui.dialog("help", "Keys (Esc closes this)", width: :fixed(76), () => {
    for line in help_text.lines() { ui.label(line) }
    close_on_escape(edit app)
  })
}
