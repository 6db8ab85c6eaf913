// Reads studies whose decisions were made when ‘ and ʼ each made a spelling of its own.
import ./helpers { record }
import ./interview { Topic }
import ./study { KeptApart, Study }
import ./study_files

// The texts that have the same `now` are one spelling today.
table Spelled   | text: Str  | now: Str {
  straight      | "ng'anya"  | "ng'anya"
  turned        | "ng‘anya"  | "ng'anya"
  modifier      | "ngʼanya"  | "ng'anya"
  bare          | "nganya"   | "nganya"
  long_turned   | "ng‘anyaa" | "ng'anyaa"
  long_modifier | "ngʼanyaa" | "ng'anyaa"
  other         | "mat"      | "mat"
}

// The spellings that can be reached from this one, by merges and by changing apostrophes.
fn joined_to(start: Spelled, merged: [(Spelled, Spelled)]) -> List<Spelled> {
  var found: List<Spelled> = [start]
  for _ in Spelled.all {
    found = Spelled.all.filter(
      next => found.any(
        it => it.now == next.now or merged.has((it, next)) or merged.has((next, it))
      )
    )
  }

  found
}

test "an older study keeps its entries, joins just what it did or now must, and keeps the rest apart" (
  asked: List<(Spelled, Spelled)>,
  ruled: List<(Spelled, Spelled)>,
  topic: Topic,
) {
  var older = Study(), merged = List<(Spelled, Spelled)>()
  record(edit older, "Kibera", Spelled.all.map(it => it.text).join(" "), topic)
  for (a, b) in asked {
    if older.merge(topic, a.text, b.text) { merged.push((a, b)) }
  }

  for (a, b) in ruled { older.keep_apart(KeptApart(topic, a.text, b.text)) }

  study = study_files.read_backup(study_files.backup(older))?.study else panic("it has to open")
  expect study.interviews == older.interviews
  expect study_files.read_backup(study_files.backup(study))?.study == study

  words = study.listings(topic)[0].mentions.map(it => it.word)
  for a in Spelled.all {
    expect Spelled.all.filter(b => words[Int(a)] == words[Int(b)]) == joined_to(a, merged)
  }

  apart = ruled.filter(((a, b)) => words[Int(a)] != words[Int(b)])
  listed = Set.of(apart.map(((a, b)) => KeptApart(topic, a.now, b.now))).keys()
  expect study.still_apart(topic).sorted_by(it => (it.first, it.second))
    == listed.sorted_by(it => (it.first, it.second))
  proposed = study.proposals(topic).map(it => KeptApart(topic, it.usual.word, it.other.word))
  for (a, b) in apart {
    expect not proposed.has(KeptApart(topic, words[Int(a)], words[Int(b)]))
  }
}
