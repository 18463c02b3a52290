// Decides when two names are the same, and which comes first in a list.
import unicode

// A person's name as `match_key` gives it, so that "Ann" and " ann" are equal.
pub type Person = distinct Text

// Returns none if the name is blank.
pub fn person(name: Str) -> Person? {
  key = match_key(name)
  if key.is_empty() { none } else { Person(key) }
}

// Names, titles and headings are matched by this key, which is `message_name` with its apostrophes
// made alike.
pub fn match_key(name: Str) -> Text {
  // The apostrophes come last, since ignoring case turns ŉ into one and an n.
  plain = message_name(name)
  if plain.is_ascii() or not plain.chars.any(is_curly_apostrophe) { return plain }
  unicode.split_where(plain, is_curly_apostrophe).join("'")
}

fn is_curly_apostrophe(c: Char) -> Bool { c is '\u{2018}' | '\u{2019}' | '\u{2bc}' }

// The name in lower case, without what an organizer couldn't see to correct: invisible characters,
// and which spaces come between two words. A message shows this in place of a key, since it keeps
// the apostrophes that were typed.
pub fn message_name(name: Str) -> Text {
  visible = unicode.split_where(name, is_ignored).join("")
  var words = unicode.split_where(visible, is_name_space)
  words.retain(word => not word.is_empty())
  unicode.name_key(words.join(" "))
}

// Titles are listed by this key, which only ignores case, outer spaces and how an accent is typed.
// It isn't `match_key` on purpose, as that would change the order: "It's Late" comes before
// "It’s Dark".
pub fn sort_key(title: Str) -> Text { unicode.name_key(title) }

fn is_ignored(c: Char) -> Bool {
  is_control = c is '\u{0}'..='\u{1f}' | '\u{7f}'..='\u{9f}'
  if is_control { not c.is_space() } else { unicode.is_default_ignorable(c) }
}

// Unicode doesn't call the Braille blank a space, but it looks like one.
pub fn is_name_space(c: Char) -> Bool { c.is_space() or c == '\u{2800}' }

pub fn trim_name(name: Str) -> Str { unicode.trim_where(name, is_name_space) }

// A comma, a semicolon or any of Unicode's line breaks comes between the members of a team. A
// voter's name can't have one, or it could never be found in a team.
pub fn separates_names(c: Char) -> Bool {
  c is ',' | ';' | '\n'..='\r' | '\u{85}' | '\u{2028}' | '\u{2029}'
}
