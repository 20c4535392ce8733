// How jobs' names look to a reader of the report.

import unicode

// Unicode calls this a symbol, but it looks like a space.
const blank_braille: Char = '\u{2800}'

// What a reader sees of a name, however it was typed.
pub fn appearance(name: Str) -> Text {
  var visible = ""
  for c in unicode.format_table([[name]], []).chars {
    if unicode.is_default_ignorable(c) { continue }
    visible.push_char(if c == blank_braille { ' ' } else { c })
  }

  unicode.nfc(unicode.words(visible).join(" "))
}

// Joins names with commas, so that the list can be read in only one way.
pub fn list(names: [Text]) -> Text {
  names.map(name => if needs_quotes(name) { quoted(name) } else { name }).join(", ")
}

// A quote after a space or an invisible mark would still be taken for the start of the name. Few
// names have a quote at all, and that's much quicker to find out than their appearance.
fn needs_quotes(name: Str) -> Bool {
  name.has(',') or (name.has('"') and appearance(name).starts_with(`"`))
}

fn quoted(name: Str) -> Text { `"` + name.replace(`"`, `""`) + `"` }
