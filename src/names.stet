// Decides when two names are the same.
import unicode

// A person's name as `name_key` gives it, so that "Ann" and " ann" are equal.
pub type Person = distinct Text

// Returns none if the name is blank.
pub fn person(name: Str) -> Person? {
  key = name_key(name)
  if key.is_empty() { none } else { Person(key) }
}

// Names, titles and headings are matched by this key.
pub fn name_key(name: Str) -> Text {
  // The apostrophes come last, since ignoring case turns ŉ into one and an n.
  plain = plain_name(name)
  if plain.is_ascii() { plain } else { unicode.split_where(plain, is_apostrophe).join("'") }
}

fn is_apostrophe(c: Char) -> Bool { c is '\'' | '\u{2018}' | '\u{2019}' | '\u{2bc}' }

// The name in lower case, without what an organizer couldn't see to correct: invisible characters,
// and which spaces come between two words. A message shows this in place of a key.
pub fn plain_name(name: Str) -> Text {
  visible = unicode.split_where(name, unicode.is_default_ignorable).join("")
  unicode.name_key(unicode.words(visible).join(" "))
}

// A comma, a semicolon or any of Unicode's line breaks comes between the members of a team. A
// voter's name can't have one, or it could never be found in a team.
pub fn separates_names(c: Char) -> Bool {
  c is ',' | ';' | '\n'..='\r' | '\u{85}' | '\u{2028}' | '\u{2029}'
}
