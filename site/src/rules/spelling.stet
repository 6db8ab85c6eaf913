// When two typed texts are the same spelling, with no merge needed.
import unicode

// Drops the spaces around a text, and any extra ones between its words.
pub fn tidy(typed: Str) -> Text { unicode.words(unicode.trim(typed)).list().join(" ") }

// Phones add capitals and curl apostrophes by themselves, so neither makes a different spelling.
pub fn key(typed: Str) -> Text { straightened(unicode.name_key(tidy(typed))) }

// The apostrophes are U+2019, U+2018 and U+02BC.
pub fn straightened(text: Str) -> Text {
  text.replace("’", "'").replace("‘", "'").replace("ʼ", "'")
}

// A word that the interviewer suggested is typed with a question mark after it, or in haste with
// several. Returns the word by itself, and whether it had any.
pub fn without_question_marks(typed: Str) -> (Text, Bool) {
  tidied = tidy(typed)
  var word = tidied
  while word.strip_suffix("?") is some(start) { word = tidy(start) }
  (word, tidied.ends_with("?"))
}

expect tidy("  Mtu   wangu ") == "Mtu wangu"
expect tidy("\u{a0}\t") == ""
expect key(" Mang’aa") == key("mang'aa")
expect key("doh") != key("dooh")
