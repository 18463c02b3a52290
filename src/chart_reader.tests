// Reads a chart back as a person would: by its key, its axis and its column heads. It knows none of
// the program's constants.

// An opening tag, and the text between it and the next tag.
pub data Tag { source: Text, text: Text }

// Positions are in pixels from the center line.
pub data Part { rating: Int, left: F64, width: F64, tooltip: Text }

// Where the shading ends and the dot is, from 0 at the strip's left end to 1 at its right.
pub data Strip { best: F64, dot: F64, worst: F64 }

pub data ChartRow { center: F64, y: F64, tags: List<Tag> }

pub data Chart {
  heading: List<Text>,
  heading_bottom: F64,
  width: F64,
  height: F64,
  heads: ChartRow,
  rows: List<ChartRow>,
}

pub fn read_chart(svg: Str) -> Chart {
  groups = svg.split_text("<g transform=\"translate(").list()
  top = tags_in(groups[0])
  heading = top.filter(tag => tag.is_a("text"))
  Chart {
    heading: heading.map(tag => tag.text),
    heading_bottom: heading[heading.size - 1].number("y"),
    width: only(top, tag => tag.is_a("svg")).number("width"),
    height: only(top, tag => tag.is_a("svg")).number("height"),
    heads: read_row(groups[1]),
    rows: groups[2..].map(read_row),
  }
}

fn read_row(group: Str) -> ChartRow {
  origin = group.cut(')').0.words().map(to_number)
  ChartRow { center: origin[0], y: origin[1], tags: tags_in(group) }
}

// The place, the title and the numbers, from left to right.
pub fn ChartRow.cells(self) -> List<Tag> {
  @tags.filter(tag => tag.is_a("text") and tag.get("y") == "5").sorted_by(tag => tag.number("x"))
}

// The counts that are written on the bar, or the note that stands in for it.
pub fn ChartRow.bar_labels(self) -> List<Tag> {
  @tags.filter(tag => tag.is_a("text") and tag.get("y") == "4")
}

pub fn ChartRow.strip(self) -> Strip? {
  dot = try @tags.first_where(tag => tag.is_a("circle"))
  (left, width) = @line(" 0h")
  (best, worst) = @line(" 0H")
  Strip {
    best: (best - left) / width,
    dot: (dot.number("cx") - left) / width,
    worst: (worst - left) / width,
  }
}

// Returns the two numbers of a path such as "M10 0H20".
fn ChartRow.line(self, command: Str) -> (F64, F64) {
  path = only(@tags, tag => tag.get("d").contains(command))
  ends = path.get("d").trim_prefix("M").split_text(command).map(to_number)
  (ends[0], ends[1])
}

pub fn Chart.cell_under(self, head: Str, row: ChartRow) -> Text {
  x = only(@heads.tags, tag => tag.text == head).number("x")
  only(row.cells(), cell => cell.number("x") == x).text
}

// The lines of text in the chart's last group.
pub fn Chart.footnotes(self) -> List<Tag> {
  tags = (@rows.last() else @heads).tags
  group = tags.find_last_where(tag => tag.is_a("g")) else panic("there are no footnotes")
  tags[group + 1..]
}

// Each label on the axis, with its position.
pub fn Chart.axis(self) -> List<(Text, F64)> {
  @heads.tags.filter(tag => tag.text.ends_with("%")).map(tag => (tag.text, tag.number("x")))
}

// A part's rating is the one that the key gives its color.
pub fn Chart.bar(self, row: ChartRow) -> List<Part> {
  var parts = List<Part>()
  for at, tag in row.tags {
    if not tag.is_a("rect") or tag.get("height") != "20" { continue }

    swatch = @heads.tags.find_where(key => key.is_a("rect") and key.get("fill") == tag.get("fill"))
      else panic("the color isn't in the key")
    parts.push(Part {
      rating: @heads.tags[swatch + 1].text.trim_suffix("★").to_int() else panic("not a rating"),
      left: tag.number("x"),
      width: tag.number("width"),
      tooltip: row.tags[at + 1].text,
    })
  }

  parts
}

fn tags_in(svg: Str) -> List<Tag> {
  var tags = List<Tag>()
  for piece in svg.split('<') {
    (source, some(text)) = piece.cut('>') else continue
    if not source.starts_with("/") { tags.push(Tag { source: source.replace("'", "\""), text }) }
  }

  tags
}

fn Tag.is_a(self, name: Str) -> Bool { @source.starts_with("{name} ") }

// Returns "" if the tag doesn't have the attribute.
fn Tag.get(self, attribute: Str) -> Text {
  (@source.cut_text(" {attribute}=\"").1 else "").cut('"').0
}

pub fn Tag.number(self, attribute: Str) -> F64 { to_number(@get(attribute)) }

fn to_number(text: Str) -> F64 { text.to_float() else panic("not a number") }

fn only(tags: [Tag], is_wanted: fn(Tag) -> Bool) -> Tag {
  found = tags.filter(is_wanted)
  expect found.size == 1
  found[0]
}
