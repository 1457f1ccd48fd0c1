test "names that differ only in case, spaces, hyphens or the form of a letter are one dish's" {
  (first, second) = each(
    (" Char Kway-Teow", "char  kwayteow"),
    ("Laksa", "Ｌａｋｓａ"),
    ("海南鸡饭", "海南\u{3000}鸡饭"),
    ("Caf\u{e9}", "CAFE\u{301}"),
    ("Caf\u{e9}", "Cafe\u{200b}\u{301}"),
  )
  expect name_key(first) == name_key(second)
}

test "names that differ in a letter, a digit, an accent or a vowel sign are different dishes'" {
  (first, second) = each(
    ("Mee Siam", "Mee Soto"),
    ("Set 1", "Set 2"),
    ("Pate", "Pâté"),
    ("鸡饭", "鸭饭"),
    ("一品锅", "品锅"),
    ("வடை", "வட"),
  )
  expect name_key(first) != name_key(second)
  expect is_readable(first) and is_readable(second)
}

// These are copied from Unicode's charts, so that they don't depend on the tables in the code.
const spaces = "\t\n\r \u{85}\u{a0}\u{1680}\u{2002}\u{2009}\u{2028}\u{202f}\u{205f}\u{3000}"
const hyphens = "-\u{2d7}\u{2010}\u{2011}\u{2013}\u{2014}\u{2043}\u{207b}\u{2212}\u{fe63}\u{ff0d}"
const unseen = "\u{1}\u{7f}\u{ad}\u{34f}\u{200b}\u{200d}\u{200e}\u{2060}\u{fe0f}\u{feff}\u{fff9}"
const blanks = "\u{115f}\u{2800}\u{3164}\u{ffa0}\u{fffc}\u{1d159}\u{e0041}"

test "no space, hyphen or unseen character makes a new name, wherever it's put" {
  for c in (spaces + hyphens + unseen + blanks).chars {
    expect not is_readable("{c}")
    for at in 0..=5 {
      expect name_key("{"Laksa"[..at]}{c}{"Laksa"[at..]}") == name_key("Laksa")
    }
  }
}

const apostrophes = "'`\u{b4}\u{2b9}\u{2bb}\u{2bc}\u{2018}\u{2019}\u{201b}\u{2032}\u{ff07}"
const quotes = "\"\u{ab}\u{bb}\u{201c}\u{201d}\u{201e}\u{2033}\u{300c}\u{300d}\u{ff02}"

test "no apostrophe or quotation mark makes a new name, whichever keyboard typed it" {
  for c in (apostrophes + quotes).chars {
    expect name_key("Ah Ma{c}s {c}Curry{c}") == name_key("Ah Ma's Curry")
  }
}

const direction_marks = "\u{61c}\u{200e}\u{200f}\u{202a}\u{202b}\u{202c}\u{202d}\u{202e}"
const direction_isolates = "\u{2066}\u{2067}\u{2068}\u{2069}"

test "a name is drawn in the order that it's stored, so none has a direction mark" {
  for c in (direction_marks + direction_isolates).chars {
    for at in 0..=5 { expect not is_readable("{"Laksa"[..at]}{c}{"Laksa"[at..]}") }
  }
}

test "no letter of an alphabet that looks like the English one can stand in for one of those" {
  (first, last) = each(
    (0x391, 0x3c9),      // Greek
    (0x400, 0x481),      // Cyrillic
    (0x531, 0x586),      // Armenian
    (0x13a0, 0x13f4),    // Cherokee
    (0x2c80, 0x2cb1),    // Coptic
    (0xa4d0, 0xa4f7),    // Lisu
    (0x1d6a8, 0x1d6c0),  // Greek in bold
  )
  for code in first..=last {
    c = Char.of(code) else panic("that's a character")
    if unicode.is_letter(c) {
      expect not is_readable("L{c}ksa") and not is_readable("Ｓｅｔ {c}")
    }
  }
}

test "a name may be in any language, and may have English beside one of Asia's" {
  expect is_readable(
    each(
      "Борщ",
      "Γύρος",
      "海南鸡饭 Rice",
      "வடை Vadai",
      "ناسي Nasi",
      "ต้มยำ Soup",
      "김치 Rice",
      "Phở 🍜",
    )
  )
}
