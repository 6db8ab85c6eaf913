// Compares a study with a plain version that's written from README.md, and shares no code with it.
// That checks the definitions which the proofs start from, and the files, which they don't reach.
import extra/sortable/moves
import ./helpers { Slang, details }
import ./interview { Topic }
import ./ranking
import ./renaming
import ./study { Study }
import ./study_files

// What's typed as the neighborhood, and which one that is.
table Typed     | text: Str | means: Int {
  kibera        | "Kibera"  | 1
  small_kibera  | "kibera"  | 1
  ngando        | "Ng'ando" | 2
  curled_ngando | "NG’ANDO" | 2
}

data Said { slang: Slang, is_capital: Bool, is_prompted: Bool }
data Sheet { number: Int, topic: Topic, place: Typed, list: List<Said> }
data Joined { topic: Topic, variant: Slang, word: Slang, is_merge: Bool }
data Model { sheets: List<Sheet> = [], joined: List<Joined> = [], started: Int = 0 }

// Each u8 picks one of the entries or interviews that there are.
type Edit = add(Said) | remove(u8) | mark(u8, Bool) | move(from: u8, to: u8)

type Action =
  | record(Topic, Typed, List<Said>)
  | correct(u8, List<Edit>)
  | delete(u8)
  | merge(Joined)
  | unmerge(Topic, Slang)
  | free(Topic, Slang)
  | rename(Topic, Slang, name: Slang)

fn Said.typed(self) -> Text {
  if @is_capital { @slang.name.upper_ascii() } else { "{@slang.name}" }
}

fn Model.word(self, topic: Topic, slang: Slang) -> Slang {
  link = @joined.first_where(it => it.topic == topic and it.variant == slang) else return slang
  @word(topic, link.word)
}

// The links from this spelling on are turned round, so that they lead to it.
fn Model.make_name(edit self, topic: Topic, slang: Slang) {
  at = @joined.find_where(it => it.topic == topic and it.variant == slang) else return
  link = @joined.remove(at)
  @make_name(topic, link.word)
  @joined.push(Joined { ..link, variant: link.word, word: slang })
}

// An old name leaves by itself, and whatever led to it leads on past it.
fn Model.free(edit self, topic: Topic, name: Slang) {
  at = @joined.find_where(it => it.topic == topic and it.variant == name and not it.is_merge)
  gone = @joined.remove(at else return)
  for edit link in @joined {
    if link.topic == topic and link.word == name { link.word = gone.word }
  }
}

// Whether an interview or a merge has this spelling.
fn Model.uses(self, topic: Topic, slang: Slang) -> Bool {
  @sheets.any(sheet => sheet.topic == topic and sheet.list.any(said => said.slang == slang))
    or @joined.any(it => it.topic == topic and it.word == slang and it.is_merge)
}

fn Model.has_heard(self, topic: Topic, word: Slang) -> Bool {
  @sheets.any(sheet => sheet.topic == topic and @earliest(sheet).any(it => it.0 == word))
}

// Each word's earliest mention, and whether that was prompted.
fn Model.earliest(self, sheet: Sheet) -> List<(Slang, Bool)> {
  var found = List<(Slang, Bool)>()
  for said in sheet.list {
    word = @word(sheet.topic, said.slang)
    if not found.any(it => it.0 == word) { found.push((word, said.is_prompted)) }
  }

  found
}

// The position and the length, for each volunteer who thought of the word.
fn Model.placings(self, topic: Topic, word: Slang) -> List<(Int, Int)> {
  @sheets.filter(sheet => sheet.topic == topic).filter_map(sheet => {
    list = @earliest(sheet)
    position = (try list.find((word, false))) + 1
    some((position, position + list[position..].count(it => not it.1)))
  })
}

// A place has the name from its first interview, on any topic.
fn Model.place_name(self, sheet: Sheet) -> Str {
  @sheets.first_where(it => it.place.means == sheet.place.means)?.place.text
    else panic("it's there")
}

fn Model.spreadsheet(self) -> List<Text> {
  var rows = List<Text>()
  for sheet in @sheets {
    start = "{sheet.number},2027-01-08,{sheet.topic.name},{@place_name(sheet)},"
    if sheet.list.is_empty() { rows.push("{start},,,,,,{sheet.place.text},,{sheet.number}") }
    for at, said in sheet.list {
      word = @word(sheet.topic, said.slang)
      place = @earliest(sheet).find_where(it => it.0 == word) else panic("it was said")
      is_repeat = sheet.list[..at].any(it => @word(sheet.topic, it.slang) == word)
      rows.push(
        "{start},{said.typed()},{word.name},{place + 1},{said.is_prompted},{is_repeat},{sheet.place.text},,{sheet.number}"
      )
    }
  }

  rows
}

fn make_edit(edit study: Study, edit list: List<Said>, change: Edit) {
  if list.is_empty() and change is not :add(_) { return }
  ids = (study.open?.entries else []).map(entry => entry.id)
  match change {
    :add(said) => {
      study.change_open(open => open.add(said.typed(), said.is_prompted))
      list.push(said)
    }
    :remove(pick) => {
      study.change_open(open => open.remove(ids[pick % ids.size]))
      list.remove(pick % ids.size)
    }
    :mark(pick, is_prompted) => {
      study.change_open(open => open.mark(ids[pick % ids.size], is_prompted))
      list[pick % ids.size].is_prompted = is_prompted
    }
    :move(from, to) => {
      gap = moves.Place { list: 0, index: to % ids.size }
      move = moves.plan([ids], ids[from % ids.size], gap) else panic("the entry is there")
      study.change_open(open => open.move(move))
      moved = list.remove(from % ids.size)
      list.insert(gap.index, moved)
    }
  }
}

fn act(edit study: Study, edit model: Model, action: Action) {
  match action {
    :record(topic, place, spoken) => {
      model.started += 1
      var sheet = Sheet { number: model.started, topic, place, list: [] }
      study.start(details(place.text, topic), "stamp")
      for said in spoken { make_edit(edit study, edit sheet.list, :add(said)) }
      study.finish()
      model.sheets.push(sheet)
    }
    :correct(pick, changes) => if not model.sheets.is_empty() {
      edit sheet = model.sheets[pick % model.sheets.size]
      study.reopen(sheet.number)
      for change in changes { make_edit(edit study, edit sheet.list, change) }
      study.finish()
    }
    :delete(pick) => if not model.sheets.is_empty() {
      study.delete(model.sheets.remove(pick % model.sheets.size).number)
    }
    :merge(asked) => {
      is_allowed = asked.variant != asked.word
        and [asked.variant, asked.word].all(slang => model.word(asked.topic, slang) == slang)
      expect study.merge(asked.topic, asked.variant.name, asked.word.name) == is_allowed
      if is_allowed { model.joined.push(Joined { ..asked, is_merge: true }) }
    }
    :unmerge(topic, variant) => {
      study.unmerge(topic, variant.name)
      model.joined.retain(it => it.topic != topic or it.variant != variant)
    }
    :free(topic, name) => {
      study.free(topic, name.name)
      model.free(topic, name)
    }
    :rename(topic, picked, name) => {
      word = model.word(topic, picked)
      if model.word(topic, name) != word and not model.uses(topic, name) { model.free(topic, name) }

      owner = model.word(topic, name)
      is_merge = name != word and model.has_heard(topic, name)
      outcome = renaming.rename(edit study, topic, word.name, name.name.upper_ascii())
      expect (outcome is :refused(_)) == (owner != word and owner != name)
      expect (outcome == :merged) == is_merge
      if owner == word {
        model.make_name(topic, name)
      } else if owner == name {
        model.joined.push(Joined { topic, variant: word, word: name, is_merge })
      }
    }
  }
}

fn expect_same_scores(study: Study, model: Model, topic: Topic) {
  sheets = model.sheets.filter(sheet => sheet.topic == topic)
  expect study.listings(topic).map(it => it.neighborhood)
    == sheets.map(it => "{model.place_name(it)}")
  rows = ranking.rank(study.listings(topic))
  for word in Slang.all {
    expect study.merges_for(topic).word_for(word.name) == model.word(topic, word).name
    placings = model.placings(topic, word)
    prompted = sheets.count(sheet => model.earliest(sheet).has((word, true)))
    row = rows.first_where(it => it.word == word.name) else {
      expect placings.is_empty() and prompted == 0
      continue
    }

    var total = 0.0
    for (position, length) in placings { total += F64(length - position + 1) / F64(length) }
    expect (row.score() - total / F64(sheets.size)).abs() < 1e-12
    expect (row.named, row.prompted) == (placings.size, prompted)
    expect row.named_first == placings.count(it => it.0 == 1)
    expect row.position_total == placings.sum(it => it.0)
  }
}

test "a study agrees with the plain version after every step" (actions: List<Action>) {
  var study = Study(), model = Model {}
  for action in actions {
    act(edit study, edit model, action)
    for topic in Topic.all { expect_same_scores(study, model, topic) }
    exported = study_files.interviews_csv(study).replace(`"`, "")
    expect exported.lines()[1..].join("\n") == model.spreadsheet().join("\n")
  }

  expect study_files.read_backup(study_files.backup(study))?.study == study
}
