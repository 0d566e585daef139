// What the screen shows, and what each key does.
import extra/term_ui as ui
import ./library { Library }

pub fn show(library: Library) {
  ui.panel("Layers", height: :fill, () => {
    for name, _ in library.layers { ui.label(name) }
    for name, problem in library.problems { ui.label("{name}: {problem}") }
  })

  if ui.is_pressed(:char('q'), help: "quit") { ui.quit() }
  ui.key_help()
}
