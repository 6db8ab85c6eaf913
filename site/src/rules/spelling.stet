// When two typed texts are the same spelling, with no merge needed.
import unicode

// Drops the spaces around a text, and any extra ones between its words.
pub fn tidy(typed: Str) -> Text { unicode.words(unicode.trim(typed)).list().join(" ") }

// Phones add capitals and curl apostrophes by themselves, so neither makes a different spelling.
pub fn key(typed: Str) -> Text { unicode.name_key(tidy(typed)).replace("’", "'") }

expect tidy("  Mtu   wangu ") == "Mtu wangu"
expect tidy("\u{a0}\t") == ""
expect key(" Mang’aa") == key("mang'aa")
expect key("doh") != key("dooh")
