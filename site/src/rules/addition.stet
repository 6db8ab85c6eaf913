// Adding a backup to a study.
import ./decisions { Decision }
import ./interview { Interview, Origin }
import ./study { Study }

// Two versions of one interview.
pub data Difference { mine: Interview, theirs: Interview, is_on_pad: Bool }

// Each of the backup's interviews is in one of these.
pub data Preview {
  new: Int = 0,
  already_here: Int = 0,
  different: List<Difference> = [],
  deleted_here: List<Interview> = [],
  unfinished: Int,
}

// A correction on the backup's pad isn't another interview, and its saved version is the one used.
pub fn preview(study: Study, backup: Study) -> Preview {
  claim result.new + result.already_here + result.different.size + result.deleted_here.size
    == backup.interviews.size

  is_unfinished = backup.open is some(open) and backup.find(open.number) is none
  var found = Preview { unfinished: Int(is_unfinished) }
  for theirs in backup.interviews {
    match study.version_of(theirs) {
      some(mine) if mine.reads_as(theirs) => found.already_here += 1
      some(mine) =>
        found.different.push(Difference { mine, theirs, is_on_pad: study.has_on_pad(theirs) })
      none if study.deleted.has(theirs.origin()) => found.deleted_here.push(theirs)
      none => found.new += 1
    }
  }

  found
}

// `interviews` has those whose version in the backup is wanted, and the deleted ones to bring back.
pub data Ticked { interviews: Set<Origin> = Set(), decisions: Set<Decision> = Set() }

pub fn add_backup(edit study: Study, backup: Study, ticked: Ticked) {
  offered = decisions.offered(study, backup)
  _ = decisions.adopt(edit study, offered, ticked.decisions)
  add_interviews(edit study, backup, ticked.interviews)
}

pub fn add_interviews(edit study: Study, backup: Study, ticked: Set<Origin>) {
  for theirs in backup.interviews {
    is_ticked = ticked.has(theirs.origin())
    if study.version_of(theirs) is not none {
      if is_ticked { study.take_version(theirs) }
    } else if is_ticked or not study.deleted.has(theirs.origin()) {
      study.add(theirs)
    }
  }
}
