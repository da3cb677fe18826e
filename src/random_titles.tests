// Makes titles and names from a test's generated bytes. Random text would seldom have a mark or an
// ending, so each byte picks a piece. What a test can expect of the result decides its pieces.

const common_marks: List<Str> = ["é", " ", " - ", " @ ", "[", "*"]

// A file's name can have any of these, and gain no folder, ending or client's name.
pub const name_pieces: List<Str> =
  common_marks + ["]", " – ", " — ", " | ", " (", ")", ". ", "-", "v2", "[WIP]"]

const file_pieces: List<Str> = common_marks + ["heron", "Sketch", ".ai", ".", "/"]

// These can name a file or another client, and hide either with an invisible mark.
pub const revealing_pieces: List<Str> = file_pieces + [" Birch ", ".kra", "\\", "\u{200e}"]

// These can also make a site, an export, a dialog or a zoom level.
pub const title_pieces: List<Str> =
  file_pieces + ["Acme", "YouTube", "Export", "3", ".png", "~", " — ", "%", " (", "(", ")", "]"]

pub fn text_of(picks: [u8], pieces: [Str]) -> Text {
  picks.map(pick => pieces[Int(pick) % pieces.size]).join("")
}
