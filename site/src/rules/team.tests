// Compares three phones that swap backups with a plain version that's written from README.md. That
// knows which interview is which by a count that the phones never see.
import random
import ./addition
import ./helpers { details }
import ./study { Study }
import ./study_files

data Sheet {
  truly: Int,
  number: Int,
  first_number: Int,
  is_added: Bool = false,
  place: Text = "Kibera",
  words: List<Text> = [],
}

data Model { sheets: List<Sheet> = [], pad: Sheet? = none, deleted: List<Int> = [], used: Int = 0 }

data Phone { study: Study = Study(), model: Model = Model {} }

type Happening = start | record | correct | change | finish | discard | delete | restore | add

fn Phone.start(edit self, truly: Int, has_word: Bool) {
  @study.start(details("Kibera"), "stamp {truly}")
  if @model.pad is not none { return }
  @model.pad = Sheet { truly, number: @model.used + 1, first_number: @model.used + 1 }
  if has_word { @change(3) }
}

fn Phone.change(edit self, how: Int) {
  if edit @model.pad is some(pad) {
    if how == 0 {
      pad.place = if pad.place == "Kibera" { "kibera" } else { "Kibera" }
      @study.change_open(open => open.details.neighborhood = copy pad.place)
    } else if how == 4 {
      @study.change_open(open => if not open.entries.is_empty() { open.remove(open.entries[0].id) })
      pad.words = []
    } else {
      // The last word is typed again, which may change only its id.
      (typed, is_prompted) = (if how == 1 { "Doh" } else { "doh" }, how == 2)
      @study.change_open(open => {
        open.add(typed, is_prompted)
        if open.entries.size > 1 { open.remove(open.entries[0].id) }
      })

      pad.words = [if is_prompted { "[{typed}]" } else { "{typed}" }]
    }
  }
}

fn Phone.finish(edit self) {
  @study.finish()
  pad = @model.pad.take() else return
  @model.used = max(@model.used, pad.number)
  @model.sheets.retain(it => it.truly != pad.truly)
  @model.sheets.push(pad)
  @model.sheets.sort_by(it => it.number)
}

fn Phone.sent(self) -> Phone {
  study = study_files.read_backup(study_files.backup(@study))?.study else panic("it's a backup")
  Phone { study, model: @model }
}

// Whoever fills in an unfinished pad that had no words has a volunteer of their own.
fn Phone.restore(edit self, sent: Phone, truly: Int) {
  @study = sent.study.restored("stamp {truly}")
  @model = sent.model
  if edit @model.pad is some(pad) {
    if pad.words.is_empty() and sent.model.sheets.all(it => it.truly != pad.truly) {
      pad.truly = truly
    }
  }
}

fn Phone.add(edit self, sent: Phone, ticks: [Bool]) {
  var counts = [0; 4]
  for at, theirs in sent.model.sheets {
    is_on_pad = @model.pad?.truly == theirs.truly
    place = @model.sheets.find_where(it => it.truly == theirs.truly)
    mine = if place is some(found) {
      some(@model.sheets[found])
    } else if is_on_pad {
      @model.pad
    } else {
      none
    }

    if mine is some(sheet) {
      counts[if sheet.place == theirs.place and sheet.words == theirs.words { 1 } else { 2 }] += 1
      if ticks[at] and not is_on_pad and place is some(found) {
        @model.sheets[found] = Sheet { ..sheet, place: theirs.place, words: theirs.words }
      }
    } else {
      was_deleted = @model.deleted.has(theirs.truly)
      counts[if was_deleted { 3 } else { 0 }] += 1
      if ticks[at] or not was_deleted {
        @model.used = max(@model.used, @model.pad?.number else 0) + 1
        @model.sheets.push(Sheet { ..theirs, number: @model.used, is_added: true })
      }
    }
  }

  shown = addition.preview(@study, sent.study)
  expect [shown.new, shown.already_here, shown.different.size, shown.deleted_here.size] == counts
  expect shown.unfinished
    == Int(sent.model.pad is some(pad) and sent.model.sheets.all(it => it.truly != pad.truly))

  origins = sent.study.interviews.map(it => it.origin())
  ticked =
    Set.of(List.filled_by(ticks.size, at => at).filter(at => ticks[at]).map(at => origins[at]))
  addition.add_interviews(edit @study, sent.study, ticked)

  var again = copy @study
  addition.add_interviews(edit again, sent.study, ticked)
  expect again == @study
}

fn Phone.expect_same(self) {
  expect @study.interviews.map(
    it => "{it.number} {it.original_number()} {it.details.neighborhood} {it.transcript()}"
  ) == @model.sheets.map(it => "{it.number} {it.first_number} {it.place} {it.words.join(", ")}")
  expect @study.open.map(it => "{it.number} {it.details.neighborhood} {it.transcript()}")
    == @model.pad.map(it => "{it.number} {it.place} {it.words.join(", ")}")
  expect @study.last_recorded_here()?.number
    == @model.sheets.last_where(it => not it.is_added)?.number
}

test "three phones agree with the plain version after every step" (seed: u32) {
  var phones = List.filled(3, Phone {}), rng = random.new(seed)
  for step in 0..60 {
    sent = phones[rng.below(3)].sent()
    edit phone = phones[rng.below(3)]
    picked = copy phone.model.sheets.get(rng.below(max(1, phone.model.sheets.size)))
    match Happening.all.get(rng.below(Happening.all.size + 2)) else :add {
      :start => phone.start(step, rng.chance(0.5))
      :record => {
        phone.start(step, rng.chance(0.8))
        phone.finish()
      }
      :correct => if picked is some(sheet) {
        phone.study.reopen(sheet.number)
        if phone.model.pad is none { phone.model.pad = sheet }
        phone.change(rng.below(5))
        if rng.chance(0.5) { phone.finish() }
      }
      :change => phone.change(rng.below(5))
      :finish => phone.finish()
      :discard => {
        phone.study.discard()
        phone.model.pad = none
      }
      :delete => if picked is some(sheet) {
        phone.study.delete(sheet.number)
        phone.model.sheets.retain(it => it.truly != sheet.truly)
        phone.model.deleted.push(sheet.truly)
        if phone.model.pad?.truly == sheet.truly { phone.model.pad = none }
      }
      :restore => phone.restore(sent, step)
      :add => phone.add(sent, sent.model.sheets.map(_ => rng.chance(0.3)))
    }

    phone.expect_same()
  }
}
