// Drives the whole view with no terminal, on a fake disk that holds the demo or a test's own site.
import io
import json
import system { FakeDisk }
import extra/term_ui as ui
import ./app { App }
import ./lanes { Lane }
import ./site_model { Site }
import ./view
import ./workspace { Workspace }

pub const up = "\x1b[A"
pub const down = "\x1b[B"
pub const right = "\x1b[C"
pub const left = "\x1b[D"
pub const escape = "\x1b"

const demo = embed "../demo/"

pub fn demo_disk() -> FakeDisk {
  var disk = FakeDisk.new()
  for (name, contents) in demo { disk.files["site/{name}"] = contents }
  disk
}

pub data Desk { app: App, session: ui.Session, screen: Text = "", highlighted: Text = "" }

// The columns and rows of the screen.
const usual_size = (100, 40)

pub fn Desk.new(size: (Int, Int) = usual_size) -> Desk {
  var desk = Desk { app: App(Workspace.load("site")), session: ui.Session.new(size) }
  desk.press("")
  desk
}

// A layer's name and its list, in which `;` ends a line too.
pub type NamedList = (Text, Text)

// Replaces the folder `site`. It spells out lanes.json, so that no test relies on `lanes.save` to
// set it up.
pub fn write_site(lists: [NamedList], teams: [Lane]) {
  io.remove_tree("site")
  io.make_folders("site")
  for (name, list) in lists { io.save("site/{name}.layer", list.replace(";", "\n")) }
  saved = teams.map(lane => {
    `{"team":` + json.encode(lane.team) + `,"layers":` + json.encode(lane.layers) + "}"
  })

  io.save("site/lanes.json", `{"lanes":[` + saved.join(",") + "]}")
}

pub fn open_site(lists: [NamedList], teams: [Lane], size: (Int, Int) = usual_size) -> Desk {
  write_site(lists, teams)
  Desk(size)
}

// Opens a site whose one team, Sales, has these layers from the top. The spare lists are in the
// folder too.
pub fn open_lane(layers: [NamedList], spare: [NamedList] = []) -> Desk {
  open_site(spare + layers, [sales(layers.map(((name, _)) => name))])
}

// The same, for a drawn site.
pub fn open_drawn(site: Site, size: (Int, Int) = usual_size) -> Desk {
  open_site(site.lists(), [sales(site.names())], size)
}

pub fn sales(layers: [Text]) -> Lane { Lane { team: "Sales", layers } }

pub fn Desk.press(edit self, keys: Str) {
  @session.send_keys(keys, uses_alt: false)
  edit state = @app
  frame = @session.render((edit provider) => with ui.View = edit provider { view.show(edit state) })
  @screen = frame.text()
  @highlighted = ui.highlighted_text(frame).words().list().join(" ")
}

// Whether some row has this text, counting any run of spaces as one.
pub fn Desk.shows(self, text: Str) -> Bool {
  @screen.lines().any(row => row.words().list().join(" ").contains(text))
}

pub fn Desk.said(self) -> Text { @app.notice?.text else "" }

pub fn Desk.layers(self) -> Text { (@app.lane() else return "").layers.join(" ") }

pub fn Desk.verdict(self) -> Text { @box_lines("▸ ")[0] }

// The rows of the panel below the lanes that aren't blank, without its border.
pub fn Desk.panel_lines(self) -> List<Text> {
  lines = @screen.lines()
  top = lines.find_where(line => line.contains("1 Files")) else panic("there's no panel")
  inside =
    lines[top + 1..].filter_map(line => Text(try (try line.strip_prefix("│")).strip_suffix("│")))
  inside.filter(line => not line.is_blank())
}

// Shows the tab that has this key, and returns its rows, trimmed.
pub fn Desk.tab(edit self, key: Str) -> List<Text> {
  @press(key)
  @panel_lines().map(line => Text(line.trim()))
}

// The rows inside the box with this title that aren't blank, trimmed.
pub fn Desk.box_lines(self, title: Str) -> List<Text> {
  rows = @screen.lines()
  top = rows.find_where(row => row.contains(title)) else panic("there's no such box")
  edge = rows[top].cut_text(title).0.char_list().find_last_where(char => char == '╭')
    else panic("it has no border")
  var lines = List<Text>()
  for row in rows[top + 1..] {
    chars = row.char_list()[edge..]
    if chars[0] != '│' { break }

    inside = chars[1..].map(char => "{char}").join("")
    if not inside.cut_text("│").0.is_blank() { lines.push(inside.cut_text("│").0.trim()) }
  }

  lines
}
