import unicode
import ./categories { Category, Criterion }
import ./chart_reader { read_chart }
import ./resampling { PlaceRange }
import ./samples { art, blend_of, fun }
import ./score { Fraction }
import ./weighted { Mean, Term }

fn ranked(title: Str, counts: [Size; 5], place: Int, plausible: PlaceRange) -> Ranked {
  score = Mean([Term { weight: 1, value: Fraction { numerator: 10, denominator: 3 } }])
  Ranked { title, blend: blend_of([(1, counts)]), score, place, is_tied: false, plausible }
}

fn winner(title: Str) -> Ranked {
  ranked(title, [1, 2, 1, 4, 2], 1, PlaceRange { best: 1, worst: 1 })
}

fn chart_of(
  take ranked: List<Ranked>,
  take unranked: List<Unranked> = [],
  mean: Fraction? = none,
) -> Text {
  shown = Results { subject: :category(art), mean, ranked, unranked }
  draw(shown, Rules { min_votes: 3, pull: 5 }, Plan { seed: 42, resamples: 1000 })
}

test "each rating is drawn in its place and its color" {
  svg = chart_of([winner("Moth")])
  (x, width, fill, tip) = each(
    (-84, 24, "#b3471d", "1 rated it 1"),
    (-60, 48, "#f0a875", "2 rated it 2"),
    (-12, 24, "#d9d7d2", "1 rated it 3"),
    (12, 96, "#8bbddb", "4 rated it 4"),
    (108, 48, "#1f639c", "2 rated it 5"),
  )
  expect svg.contains(
    "<rect x=\"{x}\" y=\"-10\" width=\"{width}\" height=\"20\" fill=\"{fill}\"><title>{tip}<"
  )
}

test "the key runs from low ratings to high, as the bars do" {
  key = read_chart(chart_of([])).heads.tags
    .filter(tag => tag.text.ends_with("★") or tag.text.contains("ratings"))
  expect key.sorted_by(tag => tag.number("x")).map(tag => tag.text)
    == ["← low ratings", "1★", "2★", "3★", "4★", "5★", "high ratings →"]
}

test "a row shows its plausible places in words and on the strip" {
  middle = ranked("Kelp", [0, 0, 3, 0, 0], 2, PlaceRange { best: 1, worst: 3 })
  last = ranked("Zinc", [3, 0, 0, 0, 0], 3, PlaceRange { best: 3, worst: 3 })
  svg = chart_of([winner("Moth"), middle, last])
  expect svg.contains(">1–3*<") and svg.contains(">3.333<")
  expect svg.contains("M{strip_left} 0H{strip_left + strip_width}")
  expect svg.contains("<circle cx=\"{strip_left + strip_width / 2}\"")
  expect svg.contains("middle 90% of 1,000 resamples of the voters (seed 42)")
}

test "tied entries are marked, and have their dots in the same place" {
  tied = ["Kelp", "Moth"].map(title => Ranked { ..winner(title), is_tied: true })
  last = ranked("Zinc", [3, 0, 0, 0, 0], 3, PlaceRange { best: 3, worst: 3 })
  rows = read_chart(chart_of(tied + [last])).rows
  expect rows.map(row => row.cells()[0].text) == ["=1", "=1", "3"]
  expect rows.filter_map(row => row.strip()?.dot) == [0.0, 0.0, 1.0]
}

test "the heading has the overall mean if there is one, with a half rounded up" {
  mean = Fraction { numerator: 49, denominator: 16 }  // 3.0625
  expect read_chart(chart_of([winner("Moth")], mean: mean)).heading
    == ["Art", "1 entry · 10 votes · overall mean 3.063"]
  expect read_chart(chart_of([])).heading == ["Art", "0 entries · 0 votes"]
}

test "a part that's too thin for its count is still drawn, with a tooltip" {
  row = ranked("Moth", [1, 0, 0, 0, 999], 1, PlaceRange { best: 1, worst: 1 })
  drawn = read_chart(chart_of([row]))
  expect drawn.bar(drawn.rows[0])[0]
    == chart_reader.Part { rating: 1, left: -0.24, width: 0.24, tooltip: "1 rated it 1" }
  expect drawn.rows[0].bar_labels().map(count => count.text) == ["999"]
}

test "unranked entries are shown under their heading, with no place" {
  thin = Unranked { title: "Thin", blend: blend_of([(1, [0, 0, 0, 0, 2])]) }
  svg = chart_of(
    [winner("Moth")],
    [thin, Unranked { title: "Unplayed", blend: blend_of([(1, [0; 5])]) }],
  )
  (above, rest) = svg.cut_text("Unranked, with fewer than 3 votes")
  below = rest else panic("there's no heading")
  expect above.contains("Moth") and below.contains("Thin") and below.contains("2 rated it 5")
  expect below.contains("Unplayed") and below.contains("no votes")
  expect not below.contains("<circle")
  expect not chart_of([winner("Moth")]).contains("Unranked")
}

test "a title can't add markup or break the XML" {
  svg = chart_of([winner("<script>&\u{1}")])
  expect svg.contains("&lt;script&gt;&amp;\u{fffd}") and not svg.contains("<script")
}

test "a long title is shortened, and kept whole in its tooltip" {
  title = "Moth".repeat(40)
  expect chart_of([winner(title)]).contains("…<title>{title}</title>")
}

// Each of these is over 12.5 pixels wide, so 36 of them would reach the bars.
test "a long title of wide characters is shortened too" {
  title = each("★", "Ж", "—").repeat(36)
  expect chart_of([winner(title)]).contains("…<title>{title}</title>")
}

// In pixels, as Chromium drew them in Liberation Sans, which has Arial's widths, or else in DejaVu
// Sans or Noto Color Emoji. Most are among the widest of their kind.
const measured_widths: Map<Text, F64> = Map.of_pairs([
  ("r", 4.66),
  ("a", 7.79),
  ("Q", 10.89),
  ("W", 13.21),
  ("@", 14.21),
  ("&", 9.34),
  ("+", 8.18),
  ("Ø", 10.89),
  ("Æ", 14.00),
  ("œ", 13.21),
  ("Ŵ", 13.21),
  ("Ơ", 12.78),
  ("ṃ", 13.64),
  ("Ǆ", 19.91),
  ("Ψ", 11.70),
  ("ж", 9.37),
  ("щ", 11.52),
  ("Ж", 12.93),
  ("Ю", 14.14),
  ("Ѽ", 16.52),
  ("ش", 17.09),
  ("ᙱ", 22.85),
  ("—", 14.00),
  ("‱", 24.29),
  ("™", 14.00),
  ("⟹", 20.07),
  ("★", 12.55),
  ("𝕸", 21.32),
  ("😀", 17.47),
  ("\u{fffd}", 14.36),
  ("…", 14.0),
])

fn measured_width(escaped: Str) -> F64 {
  shown = unicode.nfc(escaped.replace("&amp;", "&"))
  shown.char_list().sum(c => measured_widths.get("{c}") else panic("it wasn't measured"))
}

test "by a browser's measure, a title ends before the bars, and isn't cut very short" {
  character = each(measured_widths.keys() + ["O\u{31b}", "\u{1}"])
  for count in [1, 16, 22, 28, 36, 50, 80, 200] {
    drawn = read_chart(chart_of([winner(character.repeat(count))]))
    title = drawn.rows[0].cells()[1]
    room = drawn.axis()[0].1 - title.number("x")
    expect measured_width(title.text) < room
    expect unicode.grapheme_count(title.text.replace("&amp;", "&")) == count
      or measured_width(title.text) > room / 2.0
  }
}

// These were measured in the same way, at 28 pixels and bold.
const measured_heading_widths: Map<Text, F64> = Map.of_pairs([
  ("r", 10.9),
  ("b", 17.1),
  ("W", 26.43),
  ("Æ", 28.0),
  ("Ж", 25.31),
  ("‱", 48.59),
  ("𝕸", 42.64),
  ("😀", 34.94),
  ("\u{1ad0}", 10.23),  // A combining mark that no font had.
])

test "by a browser's measure, a category's whole title is on its chart" {
  character = each(measured_heading_widths.keys())
  for count in [1, 20, 40] {
    category = Category(character.repeat(count), 0)
    shown = Results { subject: :category(category), mean: none, ranked: [], unranked: [] }
    drawn = read_chart(draw(shown, Rules { min_votes: 3, pull: 5 }, Plan { seed: 1, resamples: 1 }))
    expect drawn.heading[0] == category.title
    expect F64(margin) + F64(count) * measured_heading_widths[character] < drawn.width
  }
}

expect chart_of([]).contains("0 entries · 0 votes")

fn overall_chart(
  take criteria: List<Criterion>,
  take ranked: List<Ranked>,
  take unranked: List<Unranked> = [],
) -> Text {
  shown = Results { subject: :overall(criteria), mean: none, ranked, unranked }
  draw(shown, Rules { min_votes: 3, pull: 5 }, Plan { seed: 42, resamples: 1000 })
}

test "the overall chart shows weights and percentages, and no counts" {
  mixed = Ranked {
    ..winner("Moth"),
    blend: blend_of([(2, [0, 0, 0, 0, 3]), (1, [50, 0, 0, 0, 0])]),
  }

  mute = Unranked { title: "Mute", blend: blend_of([(2, [0, 0, 0, 0, 3]), (1, [0; 5])]) }
  criteria = [Criterion { category: fun, weight: 2 }, Criterion { category: art, weight: 1 }]
  drawn = read_chart(overall_chart(criteria.list(), [mixed], [mute]))
  expect drawn.heading == ["Overall", "2 entries · 3 votes · 2 × Fun, 1 × Art"]
  expect drawn.bar(drawn.rows[0]) == [
    chart_reader.Part { rating: 1, left: -80.0, width: 80.0, tooltip: "33.3% rated it 1" },
    chart_reader.Part { rating: 5, left: 0.0, width: 160.0, tooltip: "66.7% rated it 5" },
  ]
  expect drawn.rows[0].bar_labels().is_empty() and drawn.bar(drawn.rows[1]).is_empty()
  expect drawn.rows[1].bar_labels().map(note => note.text) == ["no votes in a category"]

  notes = drawn.footnotes().map(note => note.text).join(" ")
  expect notes.contains(
    each("Bars show the weighted", "Votes is the fewest", "Score is the weighted")
  )
  expect not notes.contains("counts") and not notes.contains("overall mean")
}

test "by a browser's measure, all of the weights are on the chart, and above its key" {
  character = each(measured_widths.keys())
  for count in [1, 7, 40] {
    name = character.repeat(count)
    criteria = List.filled_by(10, at => Criterion { category: Category(name, at), weight: 100 })
    drawn = read_chart(overall_chart(criteria, [winner("Moth")]))
    lines = drawn.heading[1..].map(line => line.replace("&amp;", "&"))
    expect lines.join(" ") == "1 entry · 10 votes · " + List.filled(10, "100 × {name}").join(", ")
    for at, line in lines {
      // The counts take 120 pixels, and each weight 48 besides its name.
      used = F64(margin + 120 * Int(at == 0)) + F64(line.count("×")) * (48.0 + measured_width(name))
      expect used < drawn.width
    }

    // The key starts 44 pixels above the column heads, and a line takes 14.
    expect drawn.heading_bottom + 4.0 < drawn.heads.y - 44.0
    expect drawn.heading_bottom >= 46.0 + 14.0 * F64(lines.size)
    expect drawn.heads.y + 20.0 <= drawn.rows[0].y
  }
}
