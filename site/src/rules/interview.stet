// One volunteer's words for one topic, as they were written down.
import codec
import json { Json }
import sha256
import time
import extra/sortable/moves { Move }
import ./merges { Merges }
import ./recall { Mention, is_heard, is_volunteered, words_before }
import ./spelling

pub table Topic | label: Str | question: Str {
  money         | "Money"    | "Name every word you know for money."
  friends       | "Friends"  | "Name every word you know for a friend."
  buses         | "Buses"    | "Name every word you know for a bus."
}

pub Topic is Json

pub data Entry { key id: Int, spelling: Text, is_prompted: Bool = false }
pub Entry is Json

pub data Details {
  topic: Topic,
  neighborhood: Text,
  volunteer: Text = "",
  day: time.Date,
  interviewer: Text = "",
}

pub Details is Json

// Which interview this is, in any browser and whatever has been corrected since. It has the number
// that the interview had where it was recorded, and the stamp that it was given there.
pub data Origin { number: Int, stamp: Text }
pub Origin is Json

// Stamps are drawn at random, and at this size no two are ever alike.
pub const stamp_bytes = 12

// The entries are in the order spoken, with every repeat. Only this file can change them.
pub type Interview {
  pub readonly key number: Int,
  pub details: Details,
  pub readonly entries: List<Entry> = [],
  // It's empty in a study from before backups could be added, until `Study.with_stamps`.
  pub readonly stamp: Text = "",
  // Its number where it was recorded, if it was added here from a backup.
  pub readonly added_from: Int? = none,
}
  // No two entries have one id, so a change to one can't reach another.
  // allow(slow-guard): A volunteer names a few dozen words at most.
  claim every later in 0..@entries.size {
    every earlier in 0..later { @entries[earlier].id != @entries[later].id }
  }

  // No method renumbers an interview or respells an entry, even one that's added later.
  claim every method {
    @number == old @number and every was in old @entries {
      every now in @entries { now.id != was.id or now.spelling == was.spelling }
    }
  }

  // No correction makes it another interview.
  claim every method { @stamp == old @stamp and @added_from == old @added_from }

pub Interview is Json

pub fn Interview.new(number: Int, details: Details, stamp: Str) -> Interview {
  Interview { number, details, stamp }
}

pub fn Interview.original_number(self) -> Int { @added_from else @number }

pub fn Interview.origin(self) -> Origin { Origin { number: @original_number(), stamp: @stamp } }

// Whether they're one interview, though they may be different versions of it.
pub fn Interview.is_same_as(self, other: Interview) -> Bool {
  claim result == (@origin() == other.origin())

  @original_number() == other.original_number() and @stamp == other.stamp
}

// The spellings and marks, in order. An entry's id is left out, since nobody sees it.
fn Interview.wording(self) -> List<(Text, Bool)> {
  @entries.map(entry => (copy entry.spelling, entry.is_prompted))
}

pub fn Interview.reads_as(self, other: Interview) -> Bool {
  @details == other.details and @wording() == other.wording()
}

// A backup's interview, as it's kept under a number of this study's.
pub fn Interview.added_as(take self, number: Int) -> Interview {
  Interview { ..self, number, added_from: @original_number() }
}

pub fn Interview.in_version(self, theirs: Interview) -> Interview {
  Interview { ..self, details: theirs.details, entries: theirs.entries }
}

// An older interview's stamp is worked out from what it says, so that every browser gives it the
// same one. It's a hash, so remembering a deletion keeps none of the volunteer's words. Changing
// this would make an older backup's interviews count twice.
pub fn Interview.with_stamp_from(take self, first_read: Interview) -> Interview {
  claim identical(result, Interview { ..self, stamp: result.stamp })
  claim result.stamp == (if @stamp.is_empty() { first_read.hash() } else { @stamp })

  if @stamp.is_empty() { Interview { ..self, stamp: first_read.hash() } } else { self }
}

fn Interview.hash(self) -> Text {
  about = @details
  place = (about.topic.name, about.neighborhood[..], about.volunteer[..], "{about.day}")
  codec.base64(sha256.sha256(json.encode((place, @wording())))[..stamp_bytes])
}

// Blank text adds nothing.
pub fn Interview.add(edit self, typed: Str, is_prompted: Bool = false) {
  claim @details == old @details
  claim if spelling.tidy(typed).is_empty() {
    @entries == old @entries
  } else {
    @entries.last() is some(added)
      and @entries == old @entries + [added]
      and added.spelling == spelling.tidy(typed)
      and added.is_prompted == is_prompted
  }

  tidied = spelling.tidy(typed)
  if tidied.is_empty() { return }
  id = (@entries.map(entry => entry.id).max() else 0) + 1
  @entries.push(Entry { id, spelling: tidied, is_prompted })
}

pub fn Interview.remove(edit self, id: Int) {
  claim @details == old @details
  claim if not old @has_entry(id) { @entries == old @entries }
  claim every at, entry in old @entries {
    if entry.id == id { @entries == (old @entries).without(at) }
  }

  if @entries.find_where(entry => entry.id == id) is some(at) { @entries.remove(at) }
}

pub fn Interview.mark(edit self, id: Int, is_prompted: Bool) {
  claim @details == old @details
  claim @entries.size == old @entries.size
  claim every at, entry in old @entries {
    @entries[at] == (if entry.id == id { Entry { ..entry, is_prompted } } else { entry })
  }

  if edit @entries.first_where(entry => entry.id == id) is some(entry) {
    entry.is_prompted = is_prompted
  }
}

pub fn Interview.move(edit self, move: Move<Int>) {
  claim @details == old @details
  claim is_permutation(@entries, old @entries)
  claim @entries.filter(entry => entry.id != move.id)
    == (old @entries).filter(entry => entry.id != move.id)

  // It lands just before the entry that was named, or else last.
  claim if old @has_entry(move.id) {
    match move.before {
      none => @entries.last()?.id == move.id
      some(next) => if next != move.id and old @has_entry(next) {
        any at in 1..@entries.size { @entries[at - 1].id == move.id and @entries[at].id == next }
      }
    }
  }

  move.apply(edit @entries, entry => entry.id)
}

pub spec fn Interview.has_entry(self, id: Int) -> Bool {
  any entry in @entries { entry.id == id }
}

// What was said, with each spelling counted as its word. A merge keeps the order and the marks.
pub fn Interview.mentions(self, merges: Merges) -> List<Mention> {
  claim result.size == @entries.size
  claim every at, entry in @entries {
    result[at].word == merges.word_for(spelling.key(entry.spelling))
      and result[at].is_prompted == entry.is_prompted
  }

  @entries.map(entry => Mention {
    word: merges.word_for(spelling.key(entry.spelling)),
    is_prompted: entry.is_prompted,
  })
}

// A prompted word goes in brackets.
pub fn Entry.written(self) -> Text {
  if @is_prompted { "[{@spelling}]" } else { @spelling }
}

pub fn Interview.transcript(self) -> Text { @entries.map(entry => entry.written()).join(", ") }

// An entry as the pad shows it. A repeat has the position of its word's earliest mention.
pub data Line { entry: Entry, word: Text, position: Int, is_repeat: Bool }

pub fn Line.is_merged(self) -> Bool { @word != spelling.key(@entry.spelling) }

pub fn Interview.lines(self, merges: Merges) -> List<Line> {
  spec said = @mentions(merges)
  claim result.size == @entries.size
  claim every at, line in result {
    line.entry == @entries[at]
      and line.word == said[at].word
      and line.is_repeat == is_heard(said[..at], line.word)
      and line.position == words_before(said, line.word) + 1
  }

  // The pad and the CSV agree with the score. A word counts just if its earliest line is the
  // volunteer's own, and then at that line's position.
  claim every line in result {
    if not line.is_repeat {
      recall.recall_of(said, line.word)?.position
        == (if line.entry.is_prompted { none } else { some(line.position) })
    }
  }

  mentions = @mentions(merges)
  var positions = Map<Text, Int>(), lines = List<Line>()
  for at, mention in mentions {
    // A word that has been heard has its position, and any other would take the next one.
    invariant every word: Text {
      positions.has(word) == is_heard(mentions[..at], word)
        and (positions.get(word) else (positions.size + 1))
          == words_before(mentions[..at], word) + 1
    }

    invariant lines.size == at
    invariant every done, line in lines {
      line.entry == @entries[done]
        and line.word == mentions[done].word
        and line.is_repeat == is_heard(mentions[..done], line.word)
    }

    invariant every line in lines { positions.get(line.word) == line.position }
    invariant every line in lines {
      line.is_repeat or is_volunteered(mentions[..at], line.word) == not line.entry.is_prompted
    }

    is_repeat = positions.has(mention.word)
    if not is_repeat { positions[mention.word] = positions.size + 1 }
    lines.push(Line {
      entry: @entries[at],
      word: mention.word,
      position: positions[mention.word],
      is_repeat,
    })
  }

  lines
}
