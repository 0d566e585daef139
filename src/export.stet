// Writes a lane's working order, or else why it has none. A team has one export, so a working order
// never lies beside the circle that has replaced it.
import io
import ./library { Library }
import ./rules { Rule }
import ./survey { Survey }
import ./wording

const folder_name = "exports"

// The layers whose file lists aren't loaded.
pub data Unloaded { names: List<Text> }

// Returns the file's path inside `folder`.
pub fn save(folder: Path, library: Library, team: Str, shown: Survey) -> Text {
  text = report(library, team, shown)
  io.make_folders("{folder}/{folder_name}")
  io.save("{folder}/{folder_name}/{team}.txt", text)
  "{folder_name}/{team}.txt"
}

fn report(library: Library, team: Str, shown: Survey) -> Text {
  paragraphs: List<Text> = match shown.verdict {
    :works => working(
      library,
      "{team}: this order meets every need.",
      shown,
      shown.stack.map(source => source.name),
    )
    :repairable(order) => {
      heading = "{team}: this order meets every need. It's repaired from the lane's, which breaks {shown.broken_apps().join(", ")}."
      working(library, heading, shown, order.map(at => shown.stack[at].name))
    }
    :impossible => hopeless(library, team, shown)
    :unknown(names) => fail Unloaded { names }
  }

  paragraphs.join("\n")
}

fn working(library: Library, heading: Str, shown: Survey, names: [Text]) -> List<Text> {
  var order = "Layers, from the top:\n"
  for at, name in names { order.add("{at + 1}. {name}\n") }

  var paragraphs: List<Text> = ["{heading}\n", order]
  if not shown.rules.is_empty() {
    paragraphs.push(rule_list(library, "Rules that it keeps:", shown, shown.rules))
  }

  paragraphs
}

fn hopeless(library: Library, team: Str, shown: Survey) -> List<Text> {
  var paragraphs: List<Text> = ["{team}: no order meets every need.\n"]
  if shown.circle is some(circle) {
    paragraphs.push(rule_list(library, "These rules go in a circle:", shown, circle))
  }

  if not shown.missing.is_empty() {
    var missing = "These copies are missing:\n"
    for reason in shown.missing {
      missing.add("- {wording.need(library.known, shown, reason)}\n")
      missing.add("  {wording.why_missing(library, reason.need)}\n")
    }

    paragraphs.push(missing)
  }

  paragraphs
}

fn rule_list(library: Library, heading: Str, shown: Survey, listed: [Rule]) -> Text {
  var text = "{heading}\n"
  for rule in listed {
    text.add("- {wording.rule(shown, rule)}\n  {wording.why_rule(library.known, shown, rule)}\n")
  }

  text
}
