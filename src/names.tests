import ./samples { apostrophes }

fn chars_where(is_wanted: fn(Char) -> Bool) -> Set<Text> {
  all = List.filled_by(0x110000, code => u32(code)).filter_map(code => Char.of(code))
  Set.of(all.filter(is_wanted).map(c => "{c}"))
}

// Lists the characters that can be put between two letters in place of `usual`.
fn stand_ins(usual: Str) -> Set<Text> {
  key = match_key("x{usual}y")
  chars_where(c => match_key("x{c}y") == key)
}

test "the four apostrophes match each other, and no other character does" {
  expect stand_ins("'") == Set.of(apostrophes)
}

// In capitals, the one character ŉ is an apostrophe and an N.
test "an apostrophe that's part of a letter matches too" {
  expect match_key("{each(apostrophes)}N") == match_key("ŉ")
}

test "every space and the Braille blank match a space, and no other character does" {
  expect stand_ins(" ") == chars_where(c => c.is_space() or c == '\u{2800}')
}

test "just the ignorable characters and the controls that aren't spaces are ignored" {
  controls = chars_where(c => unicode.category(c) == :control and not c.is_space())
  expect controls.size == 59
  expect stand_ins("") == controls.union(chars_where(unicode.is_default_ignorable))
}
