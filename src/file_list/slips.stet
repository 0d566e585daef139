// Refuses the slips that would be read as another path, and could hide a clash.
//
// A line with several slips only gets the first reason, so the order of these checks decides the
// message. They run from the top of this file down: the whole line, then its copy, then its path.
// A line's keyword is looked at after the whole line, and a clash with an earlier line comes last.
part of file_list

// Lines are only split at LF, so a comment that ends any other way would swallow the next.
fn check_comment(line: Str) {
  if line.chars.any(char => characters.is_line_ending(char)) { fail Problem.control_character }
}

fn check_line(line: Str) {
  if has_remark(line) { fail Problem.remark }
}

// `path` is the rest of the line, where a second word of the copy would be.
fn check_copy(version: Str, path: Str) {
  if characters.has_invisible(version) { fail Problem.invisible }
  if looks_like_path(version) { fail Problem.path_as_copy }
  if path.is_empty() { fail Problem.no_copy }
  if characters.has_control(version) { fail Problem.control_character }
  if shows_second_word(version, path) { fail Problem.several_words }
}

// Returns the names in the path.
fn checked_names(path: Str) -> List<Str> {
  if path.starts_with("%") { fail Problem.variable }
  if characters.has_control(path) { fail Problem.control_character }
  if characters.has_invisible(path) { fail Problem.invisible }
  if has_quotes(path) { fail Problem.bad_path }
  names = paths.split(path) else fail Problem.bad_path
  if has_stray_colon(path) { fail Problem.stray_colon }
  names
}

// A remark would be read as the end of the path. Few lines have a `#`, so that's tested first.
fn has_remark(line: Str) -> Bool {
  line.has('#') and unicode.split_where(line, characters.is_blank).any(word => word == "#")
}

// `Program` is the first word of Program Files. A `/` or a `:` is no sign, since hashes have them.
fn looks_like_path(version: Str) -> Bool {
  version.has('\\') or version.equals_no_case_ascii("Program")
}

// Windows shows versions such as `1, 0, 0, 1` and `10.0.22621.1 (WinBuild.160101.0800)`.
fn shows_second_word(version: Str, path: Str) -> Bool {
  version.ends_with(",") or path.starts_with("(")
}

// No name on Windows has a `"`. A name may have the other quotes, so they only count at the start.
fn has_quotes(path: Str) -> Bool {
  path.has('"') or (path.chars.first() is some(first) and characters.is_quote(first))
}

// No name on Windows has a colon, so one that isn't a drive's shows that more than a path is there.
fn has_stray_colon(path: Str) -> Bool {
  (drive, some(rest)) = path.cut(':') else return false
  drive.size != 1 or not drive[0].is_letter() or rest.has(':')
}
