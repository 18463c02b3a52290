fn titles_in(list: Str) -> List<Text> { parse(list).map(category => category.title) }

test "a title is as it's written, without its outer spaces" {
  expect parse("Fun,\u{a0}Level  DESIGN\t") == [
    Category { title: "Fun", key: "fun", position: 0 },
    Category { title: "Level  DESIGN", key: "level design", position: 1 },
  ]
  expect titles_in("Overall,team,..,R&D <3") == ["Overall", "team", "..", "R&D <3"]
}

expect chart_file("Level \u{a0}Design") == "level-design.svg"
expect chart_file("ÉTÉ - Größe") == "été---größe.svg"

test "there may be 10 categories, and 40 characters in each" {
  expect parse("a,b,c,d,e,f,g,h,i,j").size == 10
  expect parse("a,b,c,d,e,f,g,h,i,j,k") fails :too_many

  character = each("x", "é", "𝕸")
  expect titles_in(" {character.repeat(40)} ") == [character.repeat(40)]
  expect parse(character.repeat(41)) fails :long_name(_)
}

test "a name needs something visible" {
  expect parse(
    each("", " ", "Fun,", ",Fun", "Fun,,Art", "\u{200b} \u{feff}", "\u{2800}")
  ) fails :blank_name
}

test "a name can't look like a weight or a path, or have a control character" {
  character = each("=", "/", "\\", "\t", "\n", "\u{0}", "\u{1b}", "\u{7f}", "\u{85}")
  expect parse("a{character}b") fails :bad_character(_)
}

test "a name can't match a column that every ballot has" {
  expect parse(each("voter", "Fun, ENTRY", "Ti\u{200b}me")) fails :fixed_column(_)
}

test "no two categories share a column or a file" {
  expect parse(each("Fun,Art,FUN", "a b,a  b", "Fun,F\u{200b}un", "é,e\u{301}")) fails :repeated(_)
  expect parse(each("Level Design,Fun,level-design", "é a,E\u{301}-a")) fails :same_file(_, _)
  expect parse("a b,a--b,ab,a_b").size == 4
}

fn weights_in(list: Str) -> List<Text> {
  parse_overall(list, parse("Fun,Level Design,Art")).map(criterion => criterion.label())
}

test "the overall keeps its own order, and the categories' titles" {
  expect weights_in(" level  DESIGN\u{a0}=\u{a0}100 , f\u{200b}un")
    == ["100 × Level Design", "1 × Fun"]
  expect weights_in("level\u{2800}de\u{7f}sign") == ["1 × Level Design"]
  expect weights_in("art=1") == ["1 × Art"]
}

test "a weight is a whole number from 1 to 100" {
  weight = each("", "0", "101", "-1", "+2", "1.5", "2 0", "2=2", "x", "99999999999999999999")
  expect weights_in("fun={weight}") fails :bad_weight(_)
}

test "the overall lists known categories, each of them once" {
  expect weights_in(each("", "fun,", "=2")) fails :blank_name
  expect weights_in(each("audio", "level-design", "fun,voter")) fails :unknown_name(_)
  expect weights_in("fun=2,art,FUN=3") fails :repeated("FUN")
}
