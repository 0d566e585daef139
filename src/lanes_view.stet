// The top of the screen: a lane for each team, side by side.
import extra/term_ui as ui
import extra/tui { Style }
import ./app { App }
import ./styles
import ./survey { Survey }

const min_lane_columns = 26

// A lane's border and its verdict.
const extra_rows = 3

// The lanes take as many rows as the longest needs, up to about half of the screen.
pub fn show(edit app: App, columns: Size, rows: Size) {
  lanes = copy app.workspace.lanes
  longest = lanes.map(lane => lane.layers.size).max() else 0
  height = min(max(longest, 1) + extra_rows, max(rows * 45 / 100, extra_rows + 1))
  per_page = max(columns / min_lane_columns, 1)
  first = app.team - app.team % per_page
  ui.row(height: :fixed(height), () => {
    for team in first..min(first + per_page, lanes.size) {
      number = if lanes.size > per_page { " ({team + 1}/{lanes.size})" } else { "" }
      if team == app.team {
        selected_lane(edit app, "▸ {lanes[team].team}{number}")
      } else {
        other_lane(edit app, team, "{lanes[team].team}{number}")
      }
    }
  })
}

fn selected_lane(edit app: App, title: Str) {
  current = app.survey() else return
  ui.panel(title, width: :fill, height: :fill, () => {
    verdict_label(current.value)
    app.layer =
      ui.list("layers", current.stack.size, app.layer, at => layer_label(current.value, at))
    if ui.is_pressed(:left) { select_team(edit app, app.team - 1) }
    if ui.is_pressed(:right) { select_team(edit app, app.team + 1) }
  })
}

fn other_lane(edit app: App, team: Size, title: Str) {
  shown = app.workspace.surveys.get(team) else return
  ui.panel(title, width: :fill, height: :fill, border_style: styles.muted, () => {
    verdict_label(shown.value)
    for at in 0..shown.stack.size { layer_label(shown.value, at) }
    if ui.is_clicked() { select_team(edit app, team) }
  })
}

fn select_team(edit app: App, team: Int) {
  app.select_team(team)
  ui.focus("layers")
}

fn verdict_label(shown: Survey) {
  count = shown.broken_apps().size
  (text, style): (Text, Style) = match shown.verdict {
    :works if shown.stack.is_empty() => ("No layers yet", styles.muted)
    :works => ("Works", styles.good)
    :repairable(_) => ("{count} broken, can repair", styles.caution)
    :impossible => ("{count} broken, {shown.obstacle().heading}", styles.bad)
    :unknown(_) => ("A list isn't loaded", styles.bad)
  }

  ui.label(text, style: Style { ..style, italic: true })
}

// A name that's too long is cut short, and not its pin.
fn layer_label(shown: Survey, at: Size) {
  (mark, style) = layer_mark(shown, at)
  suffix = if shown.stack[at].pin() is some(pin) { " ({pin.name})" } else { "" }
  ui.row(() => {
    ui.label("{mark} {shown.name(at)}", style: style)
    ui.label(suffix, style: style, width: :fixed(suffix.size))
    ui.label("", style: style, width: :fill)  // The highlight has one color across the lane.
  })
}

fn layer_mark(shown: Survey, at: Size) -> (Char, Style) {
  if shown.verdict is :unknown(unloaded) {
    return if unloaded.has(shown.name(at)) { ('?', styles.bad) } else { (' ', styles.plain) }
  }

  if not shown.broken[at].is_empty() { return ('✗', styles.bad) }
  (if shown.stack[at].needs.is_empty() { ' ' } else { '✓' }, styles.plain)
}
