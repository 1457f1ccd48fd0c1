// Telling whether two names are the same, and whether a name shows what it holds.
import calls
import unicode

// Two names are the same if they differ only in case, spaces, hyphens, quotation marks, characters
// that can't be seen, or the form of a letter, such as a Chinese keyboard's wide ones.
pub fn name_key(name: Str) -> Text {
  // The first pass is for "´", which nfkd would make into an accent on the letter before it.
  unicode.name_key(without_ignored(unicode.nfkd(without_ignored(name))))
}

fn without_ignored(name: Str) -> Text {
  var kept = ""
  for c in name.chars {
    if not is_ignored(c) { kept.push_char(c) }
  }

  kept
}

fn is_ignored(c: Char) -> Bool {
  c.is_space()
    or unicode.is_default_ignorable(c)
    or unicode.category(c) is :dash_punctuation | :control | :format
    or is_among(c, quotation_marks)
    or drawn_as_apostrophe.has(c)
    or drawn_as_hyphen.has(c)
    or drawn_as_blank.has(c)
}

// Unicode counts these as symbols, letters or other punctuation.
const drawn_as_apostrophe = ['`', '\u{b4}', '\u{2b9}', '\u{2bb}', '\u{2bc}', '\u{2032}']
const drawn_as_hyphen = ['\u{2d7}', '\u{2043}', '\u{2212}']
const drawn_as_blank = ['\u{2800}', '\u{fffc}', '\u{1d159}']

const quotation_marks = ranges_of("Quotation_Mark")

// These can have letters drawn in another order, so that "askaL" would show as "Laksa".
const direction_controls = ranges_of("Bidi_Control")

// Returns the first and last code of each range, in one list.
fn ranges_of(property: Str) -> List<Int> {
  unicode.property_ranges(property) else panic("Unicode has that property")
}

fn is_among(c: Char, ranges: [Int]) -> Bool {
  ranges.chunks(2).any(range => range[0] <= Int(c) <= range[1])
}

// With a Cyrillic "а", "Laksa" would look the same and have another key.
fn mixes_look_alikes(name: Str) -> Bool {
  var has_latin = false, has_look_alike = false
  for c in name_key(name).chars {
    match unicode.script(c) {
      :latin => has_latin = true
      :cyrillic | :greek | :armenian | :cherokee | :coptic | :lisu => has_look_alike = true
      else => {}
    }
  }

  has_latin and has_look_alike
}

pub fn is_readable(name: Str) -> Bool {
  not name_key(name).is_empty()
    and not name.chars.any(c => is_among(c, direction_controls))
    and not mixes_look_alikes(name)
}

// This isn't part of a name's type, since the names that are already saved have to fit that.
pub fn check_readable(name: Str) {
  if is_readable(name) { return }
  reason = if mixes_look_alikes(name) {
    "Don't mix English letters with ones that look like them, such as Russian."
  } else {
    "Enter a name that can be read."
  }

  fail calls.invalid(reason, field: "name")
}
