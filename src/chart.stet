// Draws one table's results as an SVG. Positions are in pixels unless they say otherwise.
import markup
import ./bar
import ./blend { Blend }
import ./captions
import ./categories { Subject }
import ./jam { Rating }
import ./label
import ./ranking { Rules }
import ./resampling { Plan }
import ./results { Ranked, Results, Unranked }
import ./wording { absent, average_label, few_votes_note, place_label, plausible_label }

const dark = "#1f2933"        // Most text, and the center line.
const gray = "#5b6670"        // Text that matters less.
const light_gray = "#9aa3ab"  // The lines under headings.

// Returns a fill, and a color for text on it. Orange and blue stay apart for color-blind readers.
table paint(rating: Rating) -> (Str, Str) {
  1    => ("#b3471d", "#ffffff")
  2    => ("#f0a875", dark)
  3    => ("#d9d7d2", dark)
  4    => ("#8bbddb", dark)
  else => ("#1f639c", "#ffffff")
}

const margin = 24
const title_left = 76
const min_title_room = 120
const max_title_room = 400
const half_bar = bar.reach / 100
const strip_width = 150
const line_height = 18
const row_height = 28
const first_row_top = 144  // Each further line of the subtitle moves the rows down.

// These are measured from the bars' center line, to the right end of each column.
const votes_right = half_bar + 68
const average_right = votes_right + 66
const score_right = average_right + 60
const plausible_right = score_right + 90
const strip_left = plausible_right + 14
const right_edge = strip_left + strip_width + margin

// Each row is drawn with its origin on the center line, so only the titles move the other columns.
data Layout { title_room: Int, ranked_count: Size }

fn Layout.new(shown: Results) -> Layout {
  titles = shown.ranked.map(row => row.title) + shown.unranked.map(row => row.title)
  var room = min_title_room
  for title in titles { room = max(room, label.width(title)) }
  Layout { title_room: min(room, max_title_room), ranked_count: shown.ranked.size }
}

fn Layout.center(self) -> Int { title_left + @title_room + 12 + half_bar }
fn Layout.width(self) -> Int { @center() + right_edge }

pub fn draw(shown: Results, rules: Rules, plan: Plan) -> Text {
  layout = Layout(shown)
  title = shown.subject.title()
  subtitle = captions.subtitle_lines(shown, layout.width() - 2 * margin)
  rows_top = first_row_top + (subtitle.size - 1) * line_height

  var rows = List<Html>(), top = rows_top
  for index, row in shown.ranked {
    rows.push(row_at(layout, top, index, ranked_cells(layout, shown.subject, row)))
    top += row_height
  }

  if not shown.unranked.is_empty() {
    rows.push(unranked_heading(layout, top, rules))
    top += row_height + 8
  }

  for index, row in shown.unranked {
    rows.push(row_at(layout, top, index, unranked_cells(layout, shown.subject, row)))
    top += row_height
  }

  width = max(layout.width(), heading_width(title, subtitle) + 2 * margin)
  notes = captions.explanations(shown.subject, rules, plan)
  mark_note = few_votes_note(shown)
  height = top + 36 + (notes.size + Int(mark_note is not none)) * line_height
  svg: Html = """
    <svg xmlns="http://www.w3.org/2000/svg" width="{width}" height="{height}" viewBox="0 0 {width} {height}" font-family="Helvetica, Arial, sans-serif" font-size="14" fill="{dark}">
    <title>{title} ratings</title>
    <rect width="{width}" height="{height}" fill="#ffffff"/>
    {heading(title, subtitle)}{column_heads(layout, rows_top)}{rows}{footnotes(top, notes, mark_note)}</svg>

    """
  svg.xml()
}

fn heading_width(title: Str, subtitle: [Text]) -> Int {
  // The title's font is twice the usual size, and bold adds up to a fifth.
  var widest = label.unjoined_width(title) * 12 / 5
  for line in subtitle { widest = max(widest, label.unjoined_width(line)) }
  widest
}

fn heading(title: Str, subtitle: [Text]) -> Html {
  var lines = List<Html>()
  for at, line in subtitle {
    lines.push("""
      <text x="{margin}" y="{68 + at * line_height}" fill="{gray}">{line}</text>

      """)
  }

  """
    <text x="{margin}" y="46" font-size="28" font-weight="bold">{title}</text>
    {lines}
    """
}

fn column_heads(layout: Layout, rows_top: Int) -> Html {
  var key = List<Html>()
  for rating in jam.ratings {
    (fill, ink) = paint(rating)
    x = (Int(rating) - 3) * 36
    key.push("""
      <rect x="{x - 18}" y="-44" width="36" height="18" fill="{fill}"/><text x="{x}" y="-31" fill="{ink}">{rating}★</text>

      """)
  }

  for quarter in -2..=2 {
    x = quarter * half_bar / 2
    key.push("<text x='{x}'>{quarter.abs() * 50}%</text>\n")
  }

  left = -layout.center()
  """
    <g transform="translate({layout.center()} {rows_top - 10})" font-size="12" fill="{gray}">
    <text x="{left + margin}">Place</text><text x="{left + title_left}">Entry</text>
    <text x="-98" y="-31" text-anchor="end">← low ratings</text><text x="98" y="-31">high ratings →</text>
    <g text-anchor="middle">{key}</g>
    <g text-anchor="end"><text x="{votes_right}">Votes</text><text x="{average_right}">Average</text><text x="{score_right}">Score</text></g>
    <text x="{strip_left + strip_width / 2 - 24}" text-anchor="middle">Plausible places (best at left)</text>
    <line x1="{left + margin - 8}" x2="{right_edge - margin + 8}" y1="10" y2="10" stroke="{light_gray}"/>
    </g>

    """
}

// Draws a row's band and grid lines, and then its cells, around the middle of the row.
fn row_at(layout: Layout, top: Int, index: Int, cells: Html) -> Html {
  half = row_height / 2
  band = if index % 2 == 0 { "#f6f7f8" } else { "none" }
  grid = [-2, -1, 1, 2].map(quarter => "M{quarter * half_bar / 2} {-half}v{row_height}").join("")
  """
    <g transform="translate({layout.center()} {top + half})">
    <rect x="{margin - 8 - layout.center()}" y="{-half}" width="{layout.width() - 2 * margin + 16}" height="{row_height}" fill="{band}"/>
    <path d="{grid}" stroke="#e3e6e9"/><path d="M0 {-half}v{row_height}" stroke="{dark}"/>
    {cells}</g>

    """
}

fn ranked_cells(layout: Layout, subject: Subject, row: Ranked) -> Html {
  """
    <text x="{title_left - 20 - layout.center()}" y="5" text-anchor="end" font-weight="bold">{place_label(row)}</text>
    {title_cell(layout, row.title)}{rating_bar(subject, row.blend)}{vote_cells(row.blend)}
    <text x="{score_right}" y="5" text-anchor="end" font-weight="bold">{row.score.rounded().text()}</text>
    <text x="{plausible_right}" y="5" text-anchor="end">{plausible_label(row)}</text>
    {place_strip(layout, row)}
    """
}

fn unranked_heading(layout: Layout, top: Int, rules: Rules) -> Html {
  """
    <text x="{margin}" y="{top + row_height - 2}" font-size="12" fill="{gray}">Unranked, with fewer than {rules.min_votes.with_noun("vote", "votes")}</text>
    <line x1="{margin - 8}" x2="{layout.width() - margin + 8}" y1="{top + row_height + 8}" y2="{top + row_height + 8}" stroke="{light_gray}"/>

    """
}

fn unranked_cells(layout: Layout, subject: Subject, row: Unranked) -> Html {
  drawn: Html = if row.blend.votes() > 0 {
    rating_bar(subject, row.blend)
  } else {
    "<text x='8' y='4' font-size='12' font-style='italic'>{captions.no_votes(subject)}</text>"
  }

  """
    <g fill="{gray}"><text x="{title_left - 20 - layout.center()}" y="5" text-anchor="end">{absent}</text>
    {title_cell(layout, row.title)}{drawn}{vote_cells(row.blend)}</g>

    """
}

// The whole title is a tooltip, in case it was shortened.
fn title_cell(layout: Layout, title: Str) -> Html {
  """
    <text x="{title_left - layout.center()}" y="5">{label.fit(title, layout.title_room)}<title>{title}</title></text>

    """
}

fn vote_cells(blend: Blend) -> Html {
  """
    <g text-anchor="end" fill="{gray}"><text x="{votes_right}" y="5">{blend.votes()}</text><text x="{average_right}" y="5">{average_label(blend)}</text></g>
    """
}

fn rating_bar(subject: Subject, blend: Blend) -> Html {
  edges = bar.edges(blend)
  var parts = List<Html>()
  for rating in jam.ratings {
    if blend.count(rating) == 0 { continue }

    (fill, ink) = paint(rating)
    left = edges[rating - 1]
    width = edges[rating] - left
    caption = captions.of_part(subject, blend, rating)
    parts.push("""
      <rect x="{pixels(left)}" y="-10" width="{pixels(width)}" height="20" fill="{fill}"><title>{caption.amount} rated it {rating}</title></rect>

      """)
    if caption.is_on_bar and width >= 100 * (label.width(caption.amount) + 2) {
      parts.push(
        "<text x='{pixels(left + width / 2)}' y='4' fill='{ink}'>{caption.amount}</text>\n"
      )
    }
  }

  "<g font-size='11' text-anchor='middle'>\n{parts}</g>\n"
}

// A line from first place to last, with the plausible ones shaded and a dot on the real one.
fn place_strip(layout: Layout, row: Ranked) -> Html {
  best = pixels(layout.place_x(row.plausible.best))
  worst = pixels(layout.place_x(row.plausible.worst))
  """
    <path d="M{strip_left} 0h{strip_width}" stroke="#d0d5d9"/><path d="M{best} 0H{worst}" stroke="#b4a7d6" stroke-width="10" stroke-linecap="round"/>
    <circle cx="{pixels(layout.place_x(row.place))}" r="3.5" fill="#3d2c70"/>

    """
}

// In hundredths of a pixel.
fn Layout.place_x(self, place: Int) -> Int {
  offset = if @ranked_count > 1 { 100 * strip_width * (place - 1) / (@ranked_count - 1) } else { 0 }
  100 * strip_left + offset
}

fn footnotes(top: Int, notes: [Html], mark_note: Text?) -> Html {
  var lines = List<Html>(), y = top + 30
  for note in notes {
    lines.push("<text x=\"{margin}\" y=\"{y}\">{note}</text>\n")
    y += line_height
  }

  if mark_note is some(note) { lines.push("<text x='{margin}' y='{y}'>{note}</text>\n") }
  """
    <g font-size="12" fill="{gray}">
    {lines}</g>

    """
}

type Pixels = Decimal(2)

fn pixels(hundredths: Int) -> Text { Pixels.units(hundredths).text().without_trailing_zeros() }
