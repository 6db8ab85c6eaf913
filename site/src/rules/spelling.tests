// A tile records a word's key, so if that had another key, a tap would count as a different word.
test "a key is its own key" (typed: Text) {
  expect key(key(typed)) == key(typed) and key(tidy(typed)) == key(typed)
}

test "a key is its own key, around accents, odd capitals and unseen characters" {
  pieces = [
    "",
    "a",
    "N",
    "İ",
    "ß",
    "ŉ",
    "Σ",
    "’",
    "‘",
    "ʼ",
    " ",
    "\u{301}",
    "\u{345}",
    "\u{a0}",
    "\u{200b}",
    "\u{feff}",
  ]
  for first in pieces {
    for second in pieces {
      for third in pieces {
        typed = "{first}{second}{third}"
        expect key(key(typed)) == key(typed) and key(tidy(typed)) == key(typed)
      }
    }
  }
}

test "it makes no difference which apostrophe is typed" (parts: List<Text>) {
  expect key(parts.join(each("’", "‘", "ʼ"))) == key(parts.join("'"))
}
