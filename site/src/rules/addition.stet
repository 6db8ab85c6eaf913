// Adding a backup to a study.
import ./decisions { Decision }
import ./interview { Interview, Origin }
import ./study { Study }

// Two versions of one interview.
pub data Difference { mine: Interview, theirs: Interview, is_on_pad: Bool }

// Each of the backup's interviews is in one of these.
pub data Preview {
  new: Int = 0,
  already_here: Int = 0,
  different: List<Difference> = [],
  deleted_here: List<Interview> = [],
  unfinished: Int,
}

// A correction on the backup's pad isn't another interview, and its saved version is the one used.
pub fn preview(study: Study, backup: Study) -> Preview {
  claim result.new + result.already_here + result.different.size + result.deleted_here.size
    == backup.interviews.size

  var found = Preview { unfinished: Int(backup.unfinished() is not none) }
  for theirs in backup.interviews {
    match study.version_of(theirs) {
      some(mine) if mine.reads_as(theirs) => found.already_here += 1
      some(mine) =>
        found.different.push(Difference { mine, theirs, is_on_pad: study.has_on_pad(theirs) })
      none if study.deleted.has(theirs.origin()) => found.deleted_here.push(theirs)
      none => found.new += 1
    }
  }

  found
}

// `interviews` has those whose version in the backup is wanted, and the deleted ones to bring back.
pub data Ticked { interviews: Set<Origin> = Set(), decisions: Set<Decision> = Set() }

pub fn add_backup(edit study: Study, backup: Study, ticked: Ticked) {
  claim study.open == old study.open and study.deleted == old study.deleted
  claim keeps_my_interviews(old study, study, ticked.interviews)
  claim brings_theirs(old study, study, backup.interviews, ticked.interviews)
  claim decisions.keeps_my_decisions(old study, study)

  // With nothing ticked, all that happens is that interviews are put after mine.
  claim if ticked.interviews.is_empty() {
    every at, was in old study.interviews { study.interviews[at] == was }
  }

  claim if ticked.decisions.is_empty() { study.has_same_decisions(old study) }

  // None of theirs is lost, and none that was deleted here comes back unasked.
  claim every theirs in backup.interviews {
    study.has_version_of(theirs)
      == (old study.has_version_of(theirs) or is_wanted(old study, theirs, ticked.interviews))
  }

  offered = decisions.offered(study, backup)
  _ = decisions.adopt(edit study, offered, ticked.decisions)
  add_interviews(edit study, backup, ticked.interviews)
}

pub fn add_interviews(edit study: Study, backup: Study, ticked: Set<Origin>) {
  claim study.open == old study.open and study.deleted == old study.deleted
  claim study.has_same_decisions(old study)
  claim keeps_my_interviews(old study, study, ticked)
  claim brings_theirs(old study, study, backup.interviews, ticked)
  claim every theirs in backup.interviews {
    study.has_version_of(theirs)
      == (old study.has_version_of(theirs) or is_wanted(old study, theirs, ticked))
  }

  spec before = study
  for done, theirs in backup.interviews {
    invariant study.open == before.open and study.deleted == before.deleted
    invariant study.has_same_decisions(before)
    invariant keeps_my_interviews(before, study, ticked)
    invariant brings_theirs(before, study, backup.interviews[..done], ticked)
    invariant study.next_unused_number()
      == before.next_unused_number() + study.interviews.size - before.interviews.size
    invariant every at, it in backup.interviews {
      study.has_version_of(it)
        == (before.has_version_of(it) or (at < done and is_wanted(before, it, ticked)))
    }

    is_ticked = ticked.has(theirs.origin())
    if study.version_of(theirs) is not none {
      if is_ticked { study.take_version(theirs) }
    } else if is_ticked or not study.deleted.has(theirs.origin()) {
      study.add(theirs)
    }
  }
}

spec fn is_wanted(study: Study, theirs: Interview, ticked: Set<Origin>) -> Bool {
  ticked.has(theirs.origin()) or not study.deleted.has(theirs.origin())
}

// Each of my interviews keeps its place and number, and changes only if it's ticked and off the
// pad.
spec fn keeps_my_interviews(before: Study, after: Study, ticked: Set<Origin>) -> Bool {
  before.interviews.size <= after.interviews.size and every at, was in before.interviews {
    spec now = after.interviews[at]
    now.number == was.number
      and now.stamp == was.stamp
      and now.added_from == was.added_from
      and (now == was or (ticked.has(was.origin()) and not before.has_on_pad(was)))
  }
}

// After mine come just the wanted ones that weren't here, in order and as they were recorded, with
// the next unused numbers.
spec fn brings_theirs(
  before: Study,
  after: Study,
  theirs: [Interview],
  ticked: Set<Origin>,
) -> Bool {
  spec coming = theirs.filter(it => not before.has_version_of(it) and is_wanted(before, it, ticked))
  after.interviews.size == before.interviews.size + coming.size and every at, sent in coming {
    spec added = after.interviews[before.interviews.size + at]
    added.number == before.next_unused_number() + at
      and added.added_from == sent.original_number()
      and added.stamp == sent.stamp
      and added.details == sent.details
      and added.entries == sent.entries
  }
}
