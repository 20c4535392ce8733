// The rules for jobs' names: how one looks to a reader of the report, what it can't hold, and how
// several are listed.

import unicode

// Unicode calls this a symbol, but it looks like a space.
const blank_braille: Char = '\u{2800}'

// What a reader sees of a name, however it was typed.
pub fn appearance(name: Str) -> Text {
  // Names are printed in tables, which show every control character as U+FFFD. Going through one
  // makes two names that would be printed alike count as the same.
  printed = unicode.format_table([[name]], [])
  var visible = ""
  for c in printed.chars {
    if unicode.is_default_ignorable(c) { continue }
    visible.push_char(if c == blank_braille { ' ' } else { c })
  }

  unicode.nfc(unicode.words(visible).join(" "))
}

fn holds_follow_line(words: [Str]) -> Bool {
  // Only the first "follow" is tried, so that a long name is quick to check, and that misses
  // nothing.
  claim result == any to in 0..words.size - 2 {
    words[to] == "by"
      and words[to + 2] == "min"
      and any from in 0..to - 1 { words[from] == "follow" }
  }

  first = words.find("follow") else return false
  for at in first + 2..words.size {
    if words[at..] is ["by", _, "min", ..] { return true }
  }

  false
}

// What another line has left in a name, if the break between them went missing. `seen` is the
// name's appearance.
pub fn joined_line(seen: Str) -> Text? {
  words = seen.words().list()
  if holds_follow_line(words) { return "a follow line" }
  for at, word in words {
    if words[at..] is ["round", "delay", "to", _, "min", ..] { return "a \"round delay\" line" }
    if word == "#" { return "a comment" }
  }

  none
}

// Joins names with commas, so that the list can be read in only one way.
pub fn list(names: [Text]) -> Text {
  names.map(name => if needs_quotes(name) { quoted(name) } else { name }).join(", ")
}

// A quote after a space or an invisible mark would still be taken for the start of the name. Few
// names have a quote at all, and that's much quicker to find out than their appearance.
fn needs_quotes(name: Str) -> Bool {
  name.has(',') or (name.has('"') and appearance(name).starts_with(`"`))
}

fn quoted(name: Str) -> Text { `"` + name.replace(`"`, `""`) + `"` }
