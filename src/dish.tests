test "names that differ only in case, spaces, hyphens or the form of a letter are one dish's" {
  (first, second) = each(
    (" Char Kway-Teow", "char  kwayteow"),
    ("Laksa", "Ｌａｋｓａ"),
    ("海南鸡饭", "海南\u{3000}鸡饭"),
    ("Caf\u{e9}", "CAFE\u{301}"),
    ("Caf\u{e9}", "Cafe\u{200b}\u{301}"),
  )
  expect name_key(first) == name_key(second)
}

test "names that differ in a letter, a digit, an accent or a vowel sign are different dishes'" {
  (first, second) = each(
    ("Mee Siam", "Mee Soto"),
    ("Set 1", "Set 2"),
    ("Pate", "Pâté"),
    ("鸡饭", "鸭饭"),
    ("一品锅", "品锅"),
    ("வடை", "வட"),
  )
  expect name_key(first) != name_key(second)
  expect is_readable(first) and is_readable(second)
}

// These are copied from Unicode's charts, so that they don't depend on the tables in the code.
const spaces = "\t\n\r \u{85}\u{a0}\u{1680}\u{2002}\u{2009}\u{2028}\u{202f}\u{205f}\u{3000}"
const hyphens = "-\u{2d7}\u{2010}\u{2011}\u{2013}\u{2014}\u{2043}\u{207b}\u{2212}\u{fe63}\u{ff0d}"
const unseen = "\u{1}\u{7f}\u{ad}\u{34f}\u{200b}\u{200d}\u{200e}\u{2060}\u{fe0f}\u{feff}\u{fff9}"
const blanks = "\u{115f}\u{2800}\u{3164}\u{ffa0}\u{fffc}\u{1d159}\u{e0041}"

test "no space, hyphen or unseen character makes a new name, wherever it's put" {
  for c in (spaces + hyphens + unseen + blanks).chars {
    expect not is_readable("{c}")
    for at in 0..=5 {
      expect name_key("{"Laksa"[..at]}{c}{"Laksa"[at..]}") == name_key("Laksa")
    }
  }
}
