import time
import ./interview { Details, Topic }
import ./ranking { Listing }
import ./recall { Mention }
import ./study { Study }

// Reads a list such as "doh ganji? mullah", in which a question mark follows a prompted word.
pub fn said(words: Str) -> List<Mention> {
  words.words().list().map(word => Mention {
    word: word.strip_suffix("?") else word,
    is_prompted: word.ends_with("?"),
  })
}

// There are few of these, so that a generated list has repeats.
pub type Slang = doh | dooh | ganji | mullah | chapaa

pub fn written(list: [(Slang, Bool)]) -> Text {
  list
    .map(((slang, is_prompted)) => if is_prompted { "{slang.name}?" } else { "{slang.name}" })
    .join(" ")
}

pub fn january(day: Int) -> time.Date { time.Date.of(2027, 1, day) else panic("that's a date") }

pub fn details(neighborhood: Str, topic: Topic = :money, day: Int = 8) -> Details {
  Details { topic, neighborhood, day: january(day) }
}

pub fn record(
  edit study: Study,
  neighborhood: Str,
  words: Str,
  topic: Topic = :money,
  day: Int = 8,
) {
  study.start(details(neighborhood, topic, day), "stamp")
  for mention in said(words) {
    study.change_open(open => open.add(mention.word, mention.is_prompted))
  }

  study.finish()
}

pub fn listed(lists: [Str], neighborhood: Str = "Kibera") -> List<Listing> {
  List.filled_by(lists.size, at => Listing {
    number: at + 1,
    day: january(8),
    neighborhood,
    mentions: said(lists[at]),
  })
}

// For money, ganji scores 0.56, doh 0.50 and mbeca 0.44.
pub fn study_with_mbeca() -> Study {
  var study = Study()
  record(edit study, "Kibera", "mbeca doh")
  record(edit study, "Kibera", "doh ganji mbeca")
  record(edit study, "Dandora", "ganji mbeca?")
  record(edit study, "Kibera", "beshte mbeca", topic: :friends)
  study
}
