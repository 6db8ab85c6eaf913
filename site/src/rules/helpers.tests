import time
import ./interview { Details, Topic }
import ./recall { Mention }
import ./study { Study }

// Reads a list such as "doh ganji? mullah", in which a question mark follows a prompted word.
pub fn said(words: Str) -> List<Mention> {
  words.words().list().map(word => Mention {
    word: word.strip_suffix("?") else word,
    is_prompted: word.ends_with("?"),
  })
}

// There are few of these, so that a generated list has repeats.
pub type Slang = doh | dooh | ganji | mullah | chapaa

pub fn generated(list: [(Slang, Bool)]) -> List<Mention> {
  list.map(((slang, is_prompted)) => Mention { word: slang.name, is_prompted })
}

pub fn details(neighborhood: Str, topic: Topic = :money) -> Details {
  Details { topic, neighborhood, day: time.Date.of(2027, 1, 8) else panic("that's a date") }
}

pub fn record(edit study: Study, neighborhood: Str, words: Str, topic: Topic = :money) {
  study.start(details(neighborhood, topic))
  for mention in said(words) {
    study.change_open(open => open.add(mention.word, mention.is_prompted))
  }

  study.finish()
}
