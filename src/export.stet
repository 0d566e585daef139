// Writes a lane's working order, or else why it has none. A team has one export, so a working order
// never lies beside the circle that has replaced it.
import io
import ./lanes { Lane }
import ./library { Library }
import ./rules { Reason, Rule }
import ./survey { Survey }
import ./wording

pub const folder_name = "exports"

// The layers whose file lists aren't loaded.
pub data Unloaded { names: List<Text> }

// A line such as `2. crm` for each name.
pub spec fn numbered(names: [Text]) -> [u8] {
  last = names.last() else return []
  numbered(names[..names.size - 1]) + signed_decimal(names.size) + ". " + last + "\n"
}

// The list ends with the text or at a blank line, so it has no layers but these.
pub spec fn gives_order(text: [u8], team: Str, remark: Str, names: [Text]) -> Bool {
  start = team
    + ": this order meets every need."
    + remark
    + "\n\nLayers, from the top:\n"
    + numbered(names)
  text == start or (start + "\n").is_prefix_of(text)
}

// The text lists a working order of the lane if there is one, and otherwise says that there's none.
pub spec fn is_export_of(text: [u8], library: Library, lane: Lane) -> Bool {
  library.has_all(lane.layers)
    and if library.can_run(lane.layers) {
      any names: List<Text> {
        library.is_working_order(names, lane.layers)
          and any remark: Text { gives_order(text, lane.team, remark, names) }
      }
    } else {
      (lane.team + ": no order meets every need.\n").is_prefix_of(text)
    }
}

// Returns the file's path inside `folder`.
pub fn save(folder: Path, library: Library, lane: Lane, shown: Survey) -> Text {
  proved require shown.is_of(library, lane.layers)

  claim before io.save(_, text, _) { is_export_of(text, library, lane) }
  claim never uses files except [io.make_folders, io.save]
  claim if succeeds { io.save returned _ }
  claim (fails Unloaded) == not library.has_all(lane.layers)

  // **If no order works, the only rules that it spells out are the circle's.**
  claim before wording.rule(_, rule) { library.can_run(lane.layers) or shown.is_in_circle(rule) }

  text = report(library, lane, shown)
  io.make_folders("{folder}/{folder_name}")
  io.save("{folder}/{folder_name}/{lane.team}.txt", text)
  "{folder_name}/{lane.team}.txt"
}

fn report(library: Library, lane: Lane, shown: Survey) -> Text {
  proved require shown.is_of(library, lane.layers)

  claim if library.has_all(lane.layers) {
    succeeds and is_export_of(result, library, lane)
  } else {
    fails
  }

  match shown.verdict {
    :works => working(library, lane.team, "", shown, lane.layers)
    :repairable(names) => {
      remark = " It's repaired from the lane's, which breaks {shown.broken_apps().join(", ")}."
      working(library, lane.team, remark, shown, names)
    }
    :impossible => "{lane.team}: no order meets every need.\n{why_hopeless(library, shown)}"
    :unknown(names) => fail Unloaded { names }
  }
}

fn working(library: Library, team: Str, remark: Str, shown: Survey, names: [Text]) -> Text {
  claim gives_order(result, team, remark, names)

  kept = rule_list(library, "Rules that it keeps:", shown, shown.rules)
  "{team}: this order meets every need.{remark}\n\nLayers, from the top:\n{numbered_lines(names)}{kept}"
}

fn numbered_lines(names: [Text]) -> Text {
  claim result == numbered(names)

  var lines = ""
  for at, name in names { lines.add("{at + 1}. {name}\n") }

  lines
}

fn why_hopeless(library: Library, shown: Survey) -> Text {
  rule_list(library, "These rules go in a circle:", shown, shown.circle else [])
    + need_list(library, "These copies are missing:", shown, shown.missing.copies)
    + need_list(library, "These paths have no deletion:", shown, shown.missing.deletions)
}

// Returns a paragraph with a blank line above it, or nothing if there are no needs.
fn need_list(library: Library, heading: Str, shown: Survey, unmet: [Reason]) -> Text {
  if unmet.is_empty() { return "" }

  var text = "\n{heading}\n"
  for reason in unmet {
    text.add("- {wording.need(library.known, shown, reason)}\n")
    text.add("  {wording.why_broken(library, shown, reason)}\n")
  }

  text
}

// Returns a paragraph with a blank line above it, or nothing if there are no rules.
fn rule_list(library: Library, heading: Str, shown: Survey, listed: [Rule]) -> Text {
  if listed.is_empty() { return "" }

  var text = "\n{heading}\n"
  for rule in listed {
    text.add("- {wording.rule(shown, rule)}\n  {wording.why_rule(library.known, shown, rule)}\n")
  }

  text
}
