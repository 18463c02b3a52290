import ./samples { apostrophes }

fn every_char() -> List<Char> {
  List.filled_by(0x110000, code => u32(code)).filter_map(code => Char.of(code))
}

// Lists the characters that can be put between two letters in place of `usual`.
fn stand_ins(usual: Str) -> Set<Text> {
  key = name_key("x{usual}y")
  Set.of(every_char().filter(c => name_key("x{c}y") == key).map(c => "{c}"))
}

test "the four apostrophes match each other, and no other character does" {
  expect stand_ins("'") == Set.of(apostrophes)
}

// In capitals, the one character ŉ is an apostrophe and an N.
test "an apostrophe that's part of a letter matches too" {
  expect name_key("{each(apostrophes)}N") == name_key("ŉ")
}
