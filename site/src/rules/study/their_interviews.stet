// A colleague's interviews, one at a time. addition.stet chooses which of a backup's to take.
part of study

pub spec fn Study.has_version_of(self, theirs: Interview) -> Bool {
  @has_on_pad(theirs) or any mine in @interviews { mine.is_same_as(theirs) }
}

// This study's version of a backup's interview. That's the pad's only if it's unfinished here, as
// when another browser restored this study and finished it.
pub fn Study.version_of(self, theirs: Interview) -> read Interview? {
  claim (result is not none) == @has_version_of(theirs)

  if @interviews.first_where(it => it.is_same_as(theirs)) is some(mine) { return mine }
  if @has_on_pad(theirs) { @open } else { none }
}

// The pad's number is in use, though it isn't counted until its interview is finished.
pub fn Study.next_unused_number(self) -> Int {
  max(@last_number, @open?.number else @last_number) + 1
}

pub fn Study.add(edit self, theirs: Interview) {
  proved require not @has_version_of(theirs)
  claim @open == old @open and @has_same_decisions(old self) and @deleted == old @deleted
  claim @interviews == old @interviews + [theirs.added_as(old @next_unused_number())]
  claim @next_unused_number() == old @next_unused_number() + 1

  @last_number = @next_unused_number()
  @interviews.push(theirs.added_as(@last_number))
}

// An interview that's on the pad keeps its version, since saving the pad would undo the change.
pub fn Study.take_version(edit self, theirs: Interview) {
  claim identical(self, Study { ..old self, interviews: @interviews })
  claim @interviews.size == old @interviews.size
  claim every at, was in old @interviews {
    @interviews[at]
      == (if was.is_same_as(theirs) and not @has_on_pad(theirs) {
        was.in_version(theirs)
      } else {
        was
      })
  }

  if @has_on_pad(theirs) { return }
  at = @interviews.find_where(it => it.is_same_as(theirs)) else return
  @interviews[at] = @interviews[at].in_version(theirs)
}
