// The characters that tests put in names. What each looks like is written out here, and never taken
// from naming.stet, so that the tests can check it.

// What a name may be made of, and what a reader of the report would see.
pub table NamePiece | typed: Str | seen: Str {
  e                 | "e"        | "e"
  capital_e         | "E"        | "E"
  accented          | "\u{e9}"   | "é"
  accent_added      | "e\u{301}" | "é"
  comma             | ","        | ","
  quote             | "\""       | "\""
  space             | " "        | " "
  no_break_space    | "\u{a0}"   | " "
  braille_blank     | "\u{2800}" | " "
  zero_width_space  | "\u{200b}" | ""
  direction_mark    | "\u{200e}" | ""
  bell              | "\u{7}"    | "\u{fffd}"
  escape            | "\u{1b}"   | "\u{fffd}"
}

pub fn on_screen(text: Str) -> Text {
  var shown: Text = text
  for piece in NamePiece.all { shown = shown.replace(piece.typed, piece.seen) }
  shown.trim()
}

fn typed_for(seen: Str) -> List<Text> {
  NamePiece.all.filter(piece => piece.seen == seen).map(piece => "{piece.typed}")
}

// The pieces that look like a space, or like nothing.
pub const blanks: List<Text> = typed_for(" ") + typed_for("")

// What may be left between two words: a space, a run of them, or one among invisible marks.
pub const spaces: List<Text> = typed_for(" ") + ["\t  ", typed_for("").join(" ")]

// Every character that README.md counts as a space.
pub const every_space = "\t \u{a0}\u{1680}\u{2000}\u{2001}\u{2002}\u{2003}\u{2004}\u{2005}\u{2006}"
  + "\u{2007}\u{2008}\u{2009}\u{200a}\u{202f}\u{205f}\u{2800}\u{3000}"
