// The teams' lanes, which are all that the program saves. A lane names its layers, so it outlasts a
// file list that's changed, damaged or gone.
import io
import json { Json }
import unicode
import ./characters

const file_name = "lanes.json"

// The top layer comes first.
pub data Lane { team: Text, layers: List<Text> = [] }

data Saved { lanes: List<Lane> }

Saved is Json { is_saved = true }

pub table Refusal | message: Str {
  blank_team      | "a team needs a name"
  bad_team        | `a team's name can't begin with a dot, or have control characters or \ / : * ? " < > |`
  long_team       | "a team's name is too long for a file's"
  device_team     | "Windows keeps that name for a device, so a file can't have it"
  repeated_team   | "two teams can't have the same name"
  repeated_layer  | "a layer can't be in a lane twice"
  bad_layer       | "a layer's name can't have control characters"
  changed_on_disk | "someone else has changed the lanes, so press l to load them"
}

pub data Damaged { reason: Text }

pub fn Damaged.message(self) -> Text { "{file_name} is damaged: {@reason}" }

// A save failed, and the file isn't known to be as it was.
pub data Unconfirmed { problem: io.Error }

// A team's name is also the name of its export, which may be copied to Windows.
const not_in_file_names = ascii_set(`\/:*?"<>|`)

// A file's name has at most 255 bytes, and an export's ends with .txt.
const max_team_bytes = 251

// This is only asked of a name as it's typed, so that lanes that were saved with one still load.
pub fn check_new_team(team: Str) {
  if team.size > max_team_bytes { fail Refusal.long_team }

  stem = team.cut('.').0.trim_end().upper_ascii()
  is_port =
    stem.size == 4 and (stem.starts_with("COM") or stem.starts_with("LPT")) and stem[3] is '1'..='9'
  if is_port or stem is "CON" | "PRN" | "AUX" | "NUL" { fail Refusal.device_team }
}

fn check(lanes: [Lane]) {
  var teams = Set<Text>()
  for lane in lanes {
    if lane.team.is_blank() { fail Refusal.blank_team }
    if lane.team.starts_with(".")
        or lane.team.find_in(not_in_file_names) is not none
        or characters.has_control(lane.team) {
      fail Refusal.bad_team
    }

    if not teams.add(unicode.name_key(lane.team)) { fail Refusal.repeated_team }
    if Set.of(lane.layers).size != lane.layers.size { fail Refusal.repeated_layer }
    if lane.layers.any(name => characters.has_control(name)) { fail Refusal.bad_layer }
  }
}

// A folder that has no file yet has no lanes.
fn decode(contents: [u8]?) -> List<Lane> {
  saved = json.decode_saved<Saved>(contents else return []) catch e {
    fail Damaged { reason: "{e}" }
  }

  check(saved.lanes) catch refusal { fail Damaged { reason: refusal.message } }
  saved.lanes
}

pub fn load(folder: Path) -> List<Lane> {
  contents = io.read("{folder}/{file_name}") catch io.Error { reason: :missing, .. } { return [] }
  decode(contents)
}

// Saves `lanes`, but only if the file still holds `expected`, so that nobody's work is overwritten.
pub fn save(folder: Path, expected: [Lane], lanes: [Lane]) {
  claim never uses files except [io.update, load]
  claim if succeeds { io.update returned _ }

  check(lanes)
  var has_begun_writing = false
  io.update("{folder}/{file_name}", wait: 5s, contents => {
    // **A file that's damaged, or that someone else has changed, is never replaced.**
    claim succeeds == (decode(contents) returns found and found == expected)

    if decode(contents) != expected { fail Refusal.changed_on_disk }
    has_begun_writing = true
    concat([json.pretty(json.encode(Saved { lanes })), "\n"])
  }) catch io.Error(problem) {
    // The disk can fail after the new file has taken the old one's place.
    is_as_it_was = not has_begun_writing or ((load(folder) == expected) catch _ { false })
    if is_as_it_was { fail problem } else { fail Unconfirmed { problem } }
  }
}
