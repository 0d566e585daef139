// The combined folder tree of the selected lane, with whose copy of each file wins.
import extra/term_ui as ui
import extra/tui { Style }
import ./app { App }
import ./layer { PathNeed }
import ./paths { PathTable, Place }
import ./stack
import ./styles
import ./survey { Survey }
import ./tree { Fold, Row }
import ./wording

const columns = [
  ui.TableColumn { title: "    Path", width: :weighted(6) },
  ui.TableColumn { title: "Decided by", width: :weighted(3) },
  ui.TableColumn { title: "Copy", width: :weighted(2) },
  ui.TableColumn { title: "Breaks", width: :weighted(3) },
]

table fold_mark(fold: Fold) -> Str {
  :leaf   => " "
  :open   => "▾"
  :closed => "▸"
}

pub fn show(edit app: App, shown: Survey) {
  rows = app.browser.rows
  app.browser.selected = ui.table_list(
    "rows",
    columns,
    rows.value.size,
    app.browser.selected,
    (at, column) => { cell(app, shown, rows.value[at], column) },
  )

  if ui.is_pressed(:right) { app.browser.open(app.workspace.library.known, shown) }
  if ui.is_pressed(:left) { app.browser.close(app.workspace.library.known, shown) }
  if ui.is_pressed(:enter, help: "details") and app.browser.row() is some(row) {
    app.open(:details(row.id))
  }
}

fn cell(app: App, shown: Survey, row: Row, column: Size) {
  known = app.workspace.library.known
  place = known.place(row.id)
  winner = stack.decider(shown.stack, place) else panic("some layer supplies each row")
  outcome = shown.stack[winner].effect(place) else panic("the decider has a say")
  match column {
    0 => {
      is_changed = app.browser.marked.value.has(row.id)
      style = Style {
        color: if is_changed { :yellow } else { :usual },
        dim: outcome is :hidden,
        strike: outcome is :hidden,
      }

      ui.styled_text(
        [
          tui.Run { text: if is_changed { "• " } else { "  " }, style: styles.caution },
          tui.Run { text: "{"  ".repeat(row.depth)}{fold_mark(row.fold)} " },
          tui.Run { text: known.nodes[row.id].name, style },
        ],
        wraps: false,
      )
    }
    1 => {
      beaten = shown.stack[winner + 1..].count(lower => lower.has_file(row.id))
      over = if beaten > 0 and outcome is :file(_) { " +{beaten}" } else { "" }
      ui.label(if outcome is :folder { "" } else { "{shown.name(winner)}{over}" })
    }
    2 => match outcome {
      :file(version) => ui.label(version)
      :folder => ui.label("")
      :hidden => ui.label("removed", style: styles.muted)
    }
    else => {
      owners = copy app.browser.breaks.value.get(row.id) else []
      ui.label(owners.map(owner => "✗ {shown.name(owner)}").join(" "), style: styles.bad)
    }
  }
}

// Every layer's say on one path, from the top, and who needs what of it.
pub fn details(known: PathTable, shown: Survey, place: Place) {
  ui.text(known.spell(place.id), style: Style { bold: true })
  if shown.verdict is :unknown(unloaded) {
    for name in unloaded {
      ui.text("? {name} isn't loaded, so it's left out", style: styles.bad)
    }
  }

  winner = stack.decider(shown.stack, place)
  if winner is none { ui.label("No layer in this lane has it.") }

  for at, source in shown.stack {
    action = wording.action(known, source.value, place) else continue
    if winner == at {
      ui.text("▸ {source.name} {action}, and decides")
    } else {
      ui.text("  {source.name} {action}", style: styles.muted)
    }
  }

  for owner, source in shown.stack {
    for need in source.needs {
      if need is :path(asked) and asked.place.id == place.id { need_line(shown, owner, asked) }
    }
  }
}

fn need_line(shown: Survey, owner: Size, need: PathNeed) {
  (mark, style) = if shown.verdict is :unknown(_) {
    ("?", styles.muted)
  } else if stack.meets(shown.stack, owner, :path(need)) {
    ("✓", styles.good)
  } else {
    ("✗", styles.bad)
  }

  wanted = if need.wanted is :file(version) { version[..] } else { "it gone" }
  ui.text("{mark} {shown.name(owner)} needs {wanted}", style: style)
}
