import ./recall { Mention }

// Reads a list such as "doh ganji? mullah", in which a question mark follows a prompted word.
pub fn said(words: Str) -> List<Mention> {
  words.words().list().map(word => Mention {
    word: word.strip_suffix("?") else word,
    is_prompted: word.ends_with("?"),
  })
}

// There are few of these, so that a generated list has repeats.
pub type Slang = doh | dooh | ganji | mullah | chapaa

pub fn generated(list: [(Slang, Bool)]) -> List<Mention> {
  list.map(((slang, is_prompted)) => Mention { word: slang.name, is_prompted })
}
