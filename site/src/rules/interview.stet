// One volunteer's words for one topic, as they were written down.
import json { Json }
import time
import ./merges { Merges }
import ./recall { Mention }
import ./spelling

pub table Topic | label: Str | question: Str {
  money         | "Money"    | "Name every word you know for money."
  friends       | "Friends"  | "Name every word you know for a friend."
  buses         | "Buses"    | "Name every word you know for a bus."
}

pub Topic is Json

pub data Entry { key id: Int, spelling: Text, is_prompted: Bool = false }
pub Entry is Json

pub data Details { topic: Topic, neighborhood: Text, volunteer: Text = "", day: time.Date }
pub Details is Json

// The entries are in the order spoken, with every repeat.
pub data Interview { key number: Int, details: Details, entries: List<Entry> = [] }
pub Interview is Json

pub fn Interview.has_distinct_ids(self) -> Bool {
  Set.of(@entries.map(entry => entry.id)).size == @entries.size
}

// Blank text adds nothing.
pub fn Interview.add(edit self, typed: Str, is_prompted: Bool = false) {
  tidied = spelling.tidy(typed)
  if tidied.is_empty() { return }
  id = (@entries.map(entry => entry.id).max() else 0) + 1
  @entries.push(Entry { id, spelling: tidied, is_prompted })
}

pub fn Interview.remove(edit self, id: Int) { @entries.retain(entry => entry.id != id) }

pub fn Interview.mark(edit self, id: Int, is_prompted: Bool) {
  if edit @entries.first_where(entry => entry.id == id) is some(entry) {
    entry.is_prompted = is_prompted
  }
}

// What was said, with each spelling counted as its word. A merge keeps the order and the marks.
pub fn Interview.mentions(self, merges: Merges) -> List<Mention> {
  claim result.size == @entries.size
  claim every at, entry in @entries {
    result[at].word == merges.word_for(spelling.key(entry.spelling))
      and result[at].is_prompted == entry.is_prompted
  }

  @entries.map(entry => Mention {
    word: merges.word_for(spelling.key(entry.spelling)),
    is_prompted: entry.is_prompted,
  })
}

// A prompted word goes in brackets.
pub fn Entry.written(self) -> Text {
  if @is_prompted { "[{@spelling}]" } else { @spelling }
}

pub fn Interview.transcript(self) -> Text { @entries.map(entry => entry.written()).join(", ") }

// An entry as the pad shows it. A repeat has the position of its word's earliest mention.
pub data Line { entry: Entry, word: Text, position: Int, is_repeat: Bool }

pub fn Line.is_merged(self) -> Bool { @word != spelling.key(@entry.spelling) }

pub fn Interview.lines(self, merges: Merges) -> List<Line> {
  var positions = Map<Text, Int>(), lines = List<Line>()
  for at, mention in @mentions(merges) {
    is_repeat = positions.has(mention.word)
    if not is_repeat { positions[mention.word] = positions.size + 1 }
    lines.push(Line {
      entry: @entries[at],
      word: mention.word,
      position: positions[mention.word],
      is_repeat,
    })
  }

  lines
}
