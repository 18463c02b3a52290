// Fits text into a chart. The viewer chooses the font, so these widths are estimates for a
// 14-pixel sans-serif, and they err on the wide side, except for a few such as Ж, — and ★.
import unicode

pub fn width(text: Str) -> Int { unicode.graphemes(text).map(grapheme_width).sum() }

// Shortens `text` with an ellipsis if it's wider than `room`.
pub fn fit(text: Str, room: Int) -> Text {
  if width(text) <= room { return text }

  var kept = "", used = width("…")
  for grapheme in unicode.graphemes(text) {
    used += grapheme_width(grapheme)
    if used > room { break }
    kept.add(grapheme)
  }

  "{kept.trim_end()}…"
}

fn grapheme_width(grapheme: Str) -> Int {
  if unicode.display_width(grapheme) > 1 { return 18 }
  if "mwMW@%…".contains(grapheme) { return 14 }
  if "fijlrtI .,:;!'".contains(grapheme) { return 5 }
  if not grapheme.is_ascii() or grapheme != grapheme.lower_ascii() { 11 } else { 8 }
}

expect fit("Moth", 100) == "Moth"
expect fit("Moth and Flame", 60) == "Moth…"
expect fit("蛾と炎の物語", 60) == "蛾と…"

test "a fitted label is never wider than its room" (text: Text, extra: u8) {
  room = 14 + Int(extra)
  expect width(fit(text, room)) <= room
}
