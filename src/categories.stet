// The questions that a jam's ballots ask.
import unicode
import ./names { name_key }

pub const max_categories = 10

pub type Position = Int where 0 <= it < max_categories

pub data Category {
  title: Text,
  column: Text,        // Its heading in the ballots, as `name_key` gives it.
  position: Position,  // Where it is among the categories, and its answer among a ballot's.
}

pub fn Category.new(title: Str, position: Position) -> Category {
  Category { title, column: name_key(title), position }
}

pub const defaults: List<Category> = [Category("Fun", 0), Category("Art", 1), Category("Theme", 2)]

pub fn chart_file(title: Str) -> Text { "{unicode.words(unicode.lower(title)).join("-")}.svg" }

expect chart_file("Level \u{a0}Design") == "level-design.svg"
expect chart_file("ÉTÉ - Größe") == "été---größe.svg"
