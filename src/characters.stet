// The kinds of character that matter in a file list, or in the name of a layer or a team.
import unicode

pub fn has_control(text: Str) -> Bool { text.chars.any(char => char.is_unsafe_to_print()) }

// Mail and web pages add these, and a path that has one looks just like the path that was meant.
pub fn has_invisible(text: Str) -> Bool {
  text.chars.any(char => char is '\u{a0}' | '\u{200b}' | '\u{feff}')
}

pub fn is_line_ending(char: Char) -> Bool {
  char is '\n'..='\r' | '\u{85}' | '\u{2028}' | '\u{2029}'
}

// A line's ending doesn't part words, or two lines could be read as one.
pub fn is_blank(char: Char) -> Bool { char.is_space() and not is_line_ending(char) }

// The first and last code point of each range.
const quotation_marks = unicode.property_ranges("Quotation_Mark") else panic("Unicode has it")

// Unicode's list lacks the backtick, the apostrophe that's a letter, and Tibetan's angle brackets.
pub fn is_quote(char: Char) -> Bool {
  char is '`' | 'ʼ' | '〈'..='》'
    or quotation_marks.chunks(2).any(range => range[0] <= Int(char) <= range[1])
}
