// The selected lane's broken needs, and the rules that follow from all of its needs.
import extra/term_ui as ui
import extra/tui { Style }
import ./app { App }
import ./layer { Need }
import ./rules { Reason, Rule }
import ./styles
import ./survey { Obstacle, Survey }
import ./wording

pub fn show_broken(edit app: App, shown: Survey) {
  count = shown.broken_count()
  if count == 0 {
    ui.label("Every application gets the copies that it needs.", style: styles.good)
  }

  app.finding = ui.list("rows", count, app.finding, at => {
    reason = shown.broken_need(at)
    ui.text("✗ {wording.need(app.workspace.library.known, shown, reason)}", style: styles.bad)
    explanation(wording.why_broken(app.workspace.library.value, shown, reason))
  })

  if count > 0 {
    details_on_enter(edit app, shown.broken_need(app.finding).need)
  }
}

// A circle's rules come first.
pub fn show_rules(edit app: App, shown: Survey) {
  // **Only a rule of the circle is marked as one.** A muted line is an explanation, and begins
  // with a layer's name, which could be anything.
  claim before ui.text(row, row_style, _, _) {
    if row.starts_with("↻") and row_style != styles.muted {
      last wording.rule(_, rule) returned sentence
        and shown.is_in_circle(rule)
        and row == "↻ " + sentence
    }
  }

  circle = copy shown.circle else []
  if not circle.is_empty() {
    ui.text(Obstacle.circle.above_rules, style: styles.bad)
  } else if not shown.missing.is_empty() {
    ui.text(shown.obstacle().above_rules, style: styles.bad)
  } else if shown.rules.is_empty() {
    ui.label("No layer is in another's way, so any order works.", style: styles.good)
  }

  others = shown.rules.filter(
    rule => not circle.any(link => link.low == rule.low and link.highs == rule.highs)
  )
  listed = circle + others
  app.finding = ui.list("rows", listed.size, app.finding, at => {
    rule = listed[at]
    (mark, style): (Str, Style) = if at < circle.size {
      ("↻", styles.caution)
    } else if rule.is_kept() {
      ("✓", styles.plain)
    } else {
      ("✗", styles.bad)
    }

    ui.text("{mark} {wording.rule(shown, rule)}", style: style)
    explanation(wording.why_rule(app.workspace.library.known, shown, rule))
  })

  if listed.get(app.finding) is some(rule) { details_on_enter(edit app, rule.reason.need) }
}

// Stands in for both lists while some of the lane's file lists aren't loaded.
pub fn show_unloaded(app: App, names: [Text]) {
  problems = app.workspace.library.problems()
  ui.scroll_list("rows", names.size, at => {
    problem = copy problems.get(names[at]) else "there's no such file"
    ui.text("? {names[at]} isn't loaded: {problem}", style: styles.bad)
    explanation("Mend its list and press l, or take it out of the lane.")
  })
}

fn explanation(text: Str) {
  ui.column(padding: (2, 0), () => ui.text(text, style: styles.muted))
}

// A pin has no path, so it has no details.
fn details_on_enter(edit app: App, need: Need) {
  :path(asked) = need else return
  if ui.is_pressed(:enter, help: "details") { app.open(:details(asked.place.id)) }
}
