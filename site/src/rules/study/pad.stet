// The interview that's on the pad, from its start until it's finished or discarded.
part of study

// What's on the pad, unless it's a correction of a finished interview.
pub fn Study.unfinished(self) -> read Interview? {
  if @open is some(open) and @find(open.number) is none { @open } else { none }
}

pub fn Study.has_on_pad(self, theirs: Interview) -> Bool {
  @open is some(open) and open.is_same_as(theirs)
}

// An interview that's already on the pad is never replaced, by this or by `reopen`.
pub fn Study.start(edit self, details: Details, stamp: Str) {
  require not @interviews.any(it => it.original_number() == @last_number + 1 and it.stamp == stamp)
  claim identical(self, Study { ..old self, open: @open })
  claim if old @open is not none { identical(self, old self) }

  // Its number is a new one, so finishing it will replace no other interview.
  claim if old @open is none {
    @open is some(started)
      and started.number > @last_number
      and not @has_interview(started.number)
      and started.details == details
      and started.stamp == stamp
      and started.added_from is none
      and started.entries.is_empty()
  }

  if @open is none { @open = Interview(@last_number + 1, details, stamp) }
}

pub fn Study.reopen(edit self, number: Int) {
  claim identical(self, Study { ..old self, open: @open })
  claim if old @open is not none or not @has_interview(number) { identical(self, old self) }
  claim every interview in @interviews {
    if old @open is none and interview.number == number { @open == interview }
  }

  if @open is none { @open = @find(number) }
}

pub fn Study.change_open(edit self, change: fn(edit Interview)) {
  claim identical(self, Study { ..old self, open: @open })
  claim @open?.number == old @open?.number

  if edit @open is some(interview) { change(edit interview) }
}

pub fn Study.set_prompting(edit self, is_on: Bool) {
  claim identical(self, Study { ..old self, is_prompting: is_on and old @open is not none })

  @is_prompting = is_on and @open is not none
}

// For Undo, Redo and Restore, which replace the `present` study. They leave the switch as it is,
// if the same interview stays on the pad.
pub fn Study.with_switch_of(take self, present: Study) -> Study {
  claim identical(result, Study { ..self, is_prompting: result.is_prompting })
  claim result.is_prompting
    == (if @open?.origin() == present.open?.origin() {
      present.is_prompting
    } else {
      @is_prompting
    })

  if @open is some(open) and present.has_on_pad(open) { @set_prompting(present.is_prompting) }
  self
}

// `typed` has had any question mark taken off.
pub fn Study.add_word(edit self, typed: Str, had_question_mark: Bool) {
  claim identical(self, Study { ..old self, open: @open })
  claim if old @open is some(was) and not spelling.tidy(typed).is_empty() {
    @open is some(now)
      and now.entries.last() is some(added)
      and now.entries == was.entries + [added]
      and added.is_prompted == (had_question_mark or @is_prompting)
  }

  is_prompted = had_question_mark or @is_prompting
  @change_open(open => open.add(typed, is_prompted))
}

// A corrected interview takes its old place, so it's never counted twice. A new one goes before any
// that were added while it was on the pad, so their spelling of its neighborhood doesn't win.
pub fn Study.finish(edit self) {
  claim @open is none and @has_same_decisions(old self) and @deleted == old @deleted
  claim match old @open {
    none => identical(self, old self)
    some(finished) => if old @has_interview(finished.number) {
      every at, was in old @interviews {
        if was.number == finished.number {
          @interviews == (old @interviews).with_item_at(at, finished)
        }
      }
    } else {
      spec at = old @place_for(finished.number)
      @interviews == (old @interviews)[..at] + [finished] + (old @interviews)[at..]
    }
  }

  finished = @open.take() else return
  @is_prompting = false
  place = @place_for(finished.number)
  @last_number = max(@last_number, finished.number)
  match @interviews.find_where(interview => interview.number == finished.number) {
    some(at) => @interviews[at] = finished
    none => @interviews.insert(place, finished)
  }
}

fn Study.place_for(self, number: Int) -> Int {
  claim 0 <= result <= @interviews.size
  claim if @interviews.all(it => it.number < number) { result == @interviews.size }

  @interviews.find_where(interview => interview.number > number) else @interviews.size
}

pub fn Study.discard(edit self) {
  claim identical(self, Study { ..old self, open: none, is_prompting: false })

  @open = none
  @is_prompting = false
}

// A backup's study as it's restored. An unfinished interview with no words gets a new stamp, since
// each browser that has it may go on to a different volunteer.
pub fn Study.restored(take self, stamp: Str) -> Study {
  require @open?.stamp != stamp and @interviews.all(it => it.stamp != stamp)
  claim identical(result, Study { ..self, open: result.open, is_prompting: result.is_prompting })
  claim if @open is some(was) and was.entries.is_empty() and not @has_interview(was.number) {
    result.open is some(now)
      and now.number == was.number
      and now.details == was.details
      and now.entries.is_empty()
      and now.stamp == stamp
      and not now.is_same_as(was)
      and not result.is_prompting
  } else {
    identical(result, self)
  }

  if @unfinished() is some(open) and open.entries.is_empty() {
    fresh = Interview(open.number, open.details, stamp)
    return Study { ..self, open: fresh, is_prompting: false }
  }

  self
}
