// The questions that a jam's ballots ask, as its organizers list them on the command line.
import unicode
import ./names { match_key }
import ./weighted { Weight }

pub const max_categories = 10
const max_title_size = 40

// Every ballot has these, whatever its categories. Each is both a title and its own key.
pub const fixed_columns: List<Text> = ["voter", "entry", "time"]

pub type Position = Int where 0 <= it < max_categories

pub data Category {
  title: Text,
  key: Text,           // The `match_key` of its title, which finds its column in the ballots.
  position: Position,  // Where it is among the categories, and its answer among a ballot's.
}

pub fn Category.new(title: Str, position: Position) -> Category {
  Category { title, key: match_key(title), position }
}

// A category that counts toward a ranking.
pub data Criterion { category: Category, weight: Weight }

pub fn Criterion.label(self) -> Text { "{@weight} × {@category.title}" }

// What one table and its chart rank the entries by.
pub type Subject = category(Category) | overall(List<Criterion>)

const overall_title = "Overall"

pub fn Subject.title(self) -> Text {
  match self {
    :category(category) => category.title
    :overall(_) => overall_title
  }
}

// A category is ranked as an overall of itself alone, so the two can't follow different rules.
pub fn Subject.criteria(self) -> List<Criterion> {
  claim if self is :category(category) { result == [Criterion { category, weight: 1 }] }
  claim if self is :overall(criteria) { result == criteria }

  match self {
    :category(category) => [Criterion { category, weight: 1 }]
    :overall(criteria) => criteria
  }
}

pub fn chart_file(title: Str) -> Text { "{unicode.words(unicode.lower(title)).join("-")}.svg" }

pub type Problem =
  | too_many
  | blank_name
  | long_name(Text)
  | bad_character(Text)
  | fixed_column(Text)
  | repeated(Text)
  | same_file(Text, Text)
  | unknown_name(Text)
  | bad_weight(Text)
  | overall_file_taken(Text)

Problem is Shown {
  fn text(self) -> Text {
    match self {
      :too_many => "there are more than {max_categories} categories"
      :blank_name => "a name is blank"
      :long_name(name) => "\"{name}\" has more than {max_title_size} characters"
      :bad_character(name) => "\"{name}\" has =, a slash, a backslash or a control character in it"
      :fixed_column(name) => "the column \"{name}\" can't be a category"
      :repeated(name) => "\"{name}\" is listed twice"
      :same_file(first, second) =>
        "\"{first}\" and \"{second}\" would both be saved as {chart_file(first)}"
      :unknown_name(name) => "\"{name}\" isn't one of the --categories"
      :bad_weight(weight) => "expected a whole weight from 1 to 100, but got \"{weight}\""
      :overall_file_taken(name) =>
        "{chart_file(overall_title)} is already the chart of \"{name}\" in --categories"
    }
  }
}

// Reads a list such as "Fun, Level Design".
pub fn parse(list: Str) -> List<Category> {
  // No two categories share a column, or a place among a ballot's answers.
  claim if succeeds {
    every i, a in result {
      a.position == i and every j, b in result { i == j or a.key != b.key }
    }
  }

  var listed = List<Category>()
  for name in list.split(',') {
    position = Position.of(listed.size) else fail Problem.too_many
    category = Category(unicode.trim(name), position)
    check_name(category)
    if listed.any(other => other.key == category.key) { fail Problem.repeated(category.title) }

    if owner_of_file(listed, category.title) is some(other) {
      fail Problem.same_file(other.title, category.title)
    }

    listed.push(category)
  }

  listed
}

fn check_name(category: Category) {
  title = category.title
  if category.key.is_empty() { fail Problem.blank_name }
  if title.char_count() > max_title_size { fail Problem.long_name(title) }
  if title.has_controls() or title.chars.any(c => c is '=' | '/' | '\\') {
    fail Problem.bad_character(title)
  }

  if fixed_columns.has(category.key) { fail Problem.fixed_column(title) }
}

// Reads a list such as "fun=2, audio", of some of the categories that were `asked`.
pub fn parse_overall(list: Str, asked: [Category]) -> List<Criterion> {
  // Only the jam's categories count, and none counts twice.
  claim if succeeds {
    every i, a in result {
      asked.has(a.category) and every j, b in result { i == j or a.category != b.category }
    }
  }

  if owner_of_file(asked, overall_title) is some(owner) {
    fail Problem.overall_file_taken(owner.title)
  }

  var criteria = List<Criterion>()
  for item in list.split(',') {
    (name, written_weight) = item.cut('=')
    key = match_key(name)
    if key.is_empty() { fail Problem.blank_name }
    category = asked.first_where(known => known.key == key)
      else fail Problem.unknown_name(unicode.trim(name))
    if criteria.any(other => other.category == category) {
      fail Problem.repeated(unicode.trim(name))
    }

    digits = unicode.trim(written_weight else "1")
    weight = parse_weight(digits) else fail Problem.bad_weight(digits)
    criteria.push(Criterion { category, weight })
  }

  criteria
}

fn parse_weight(digits: Str) -> Weight? { Weight.of(try digits.parse_digits(10)) }

// Finds the category whose chart a chart with this title would replace.
fn owner_of_file(listed: [Category], title: Str) -> Category? {
  key = file_key(title)
  listed.first_where(other => file_key(other.title) == key)
}

// Some disks ignore case, and how an accent is typed. Unlike `match_key`, they tell apostrophes
// apart.
fn file_key(title: Str) -> Text { unicode.name_key(chart_file(title)) }
