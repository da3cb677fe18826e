// Makes text from the log safe to print outside the draft.
import unicode

// Returns text as the draft shows it, with control characters replaced and direction marks dropped.
//
// The draft's tables do that to each cell, and the library offers it in no other form:
// `printf.replace_control_chars` would leave a visible mark in a Hebrew or Arabic name. So this
// prints a table of one cell, which also keeps an invoice's spelling the same as the draft's.
pub fn as_shown(content: Text) -> Text {
  unicode.format_table([[content]], [:left]).trim_suffix("\n")
}

expect as_shown("a\tb\u{200e}") == "a\u{fffd}b"
