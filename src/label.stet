// Fits text into a chart. The viewer chooses the font, so these widths are estimates for a
// 14-pixel sans-serif, and they nearly always err on the wide side.
import unicode

pub fn width(text: Str) -> Int { unicode.graphemes(text).map(grapheme_width).sum() }

// Leaves room for each character by itself, as a font draws the marks that it can't join.
pub fn unjoined_width(text: Str) -> Int { unicode.nfc(text).char_list().sum(c => width("{c}")) }

// Shortens `text` with an ellipsis if it's wider than `room`.
pub fn fit(text: Str, room: Int) -> Text {
  if width(text) <= room { return text }

  var kept = "", used = width("…")
  for grapheme in unicode.graphemes(text) {
    used += grapheme_width(grapheme)
    if used > room { break }
    kept.add(grapheme)
  }

  "{kept.trim_end()}…"
}

// Only a narrow grapheme's first character is measured, so a mark that takes room of its own, such
// as U+0489, is missed.
fn grapheme_width(grapheme: Str) -> Int {
  columns = unicode.display_width(grapheme)
  if columns > 1 { 9 * columns } else { char_width(unicode.nfc(grapheme).char_list()[0]) }
}

// A character is taken to be wide unless it's known not to be, as ⟹ and 𝕸 are over 20 pixels.
//
// The ranges overlap, and the first arm that matches wins. So an exception has to stay above the
// range that holds it, as 'i' is above ASCII, and ASCII is above the other alphabets.
//
// Each number is about the width of its arm's widest characters, as Chromium drew them.
// `measured_widths` in chart.tests has the measurements and names the fonts. None was recorded for
// the arms of 42 and 160.
fn char_width(c: Char) -> Int {
  match c {
    'f' | 'i' | 'j' | 'l' | 'r' | 't' | 'I' | ' ' | '.' | ',' | ':' | ';' | '!' | '\'' => 5
    'm' | 'w' | 'M' | 'W' | '@' | '%' | '…' | '—' => 14
    'A'..='Z' | '&' => 11
    ' '..='~' => 8
    '¼'..='¾' | 'Æ' | 'æ' | 'Œ' | 'œ' | 'Ŵ' | 'Ḁ'..='ỹ' | 'ф' | 'ш' | 'щ' => 14
    '\u{a0}'..='ž' | 'ά'..='ώ' | 'а'..='ї' | '\u{200b}'..='–' | '‘'..='•' => 11
    'Ǆ'..='ǅ' | 'Ǳ'..='ǲ' => 25
    '\u{0}'..='\u{13ff}' | '─'..='➿' => 18  // Most other alphabets, and shapes such as ★.
    '⸺' | '⸻' => 42
    '\u{fdfd}' | '\u{12000}'..='\u{1254f}' => 160  // A whole phrase of Arabic, and cuneiform.
    else => 25
  }
}

expect fit("Moth", 100) == "Moth"
expect fit("Moth and Flame", 60) == "Moth…"
expect fit("蛾と炎の物語", 60) == "蛾と…"

test "a fitted label is never wider than its room" (text: Text, extra: u8) {
  room = 14 + Int(extra)
  expect width(fit(text, room)) <= room
}
