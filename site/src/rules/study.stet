// All that's saved: the interviews, and what has been decided about their spellings.
import json { Json }
import ./interview { Details, Interview, Origin, Topic }
import ./merges { Link, Merges, Rename, followed }
import ./ranking { Listing }
import ./spelling { straightened }
import ./variants { Proposal }

// A spelling can mean different things in different topics, so each has its own merges.
data TopicMerges { money: Merges = Merges(), friends: Merges = Merges(), buses: Merges = Merges() }
TopicMerges is Json

fn TopicMerges.about(self, topic: Topic) -> edit Merges {
  match topic {
    :money => @money
    :friends => @friends
    :buses => @buses
  }
}

// Two words that look alike, which the researcher has ruled are different.
pub data KeptApart { topic: Topic, first: Text, second: Text }
pub KeptApart is Json

pub fn KeptApart.new(topic: Topic, a: Str, b: Str) -> KeptApart {
  if a < b {
    KeptApart { topic, first: a, second: b }
  } else {
    KeptApart { topic, first: b, second: a }
  }
}

fn KeptApart.respelled(self, topic: Topic, from: Str, to: Str) -> KeptApart {
  if @topic == topic and @first == from { return KeptApart(topic, to, @second) }
  if @topic == topic and @second == from { KeptApart(topic, @first, to) } else { self }
}

pub type Study {
  // The finished interviews, by number. Only these are scored.
  pub readonly interviews: List<Interview> = [],
  // The one on the pad. While a finished one is being corrected, this is a copy of it.
  pub readonly open: Interview? = none,
  merges: TopicMerges = TopicMerges {},
  pub kept_apart: List<KeptApart> = [],
  last_number: Int = 0,
  // The interviews that have ever been deleted here, so that no backup brings one back unasked.
  pub readonly deleted: List<Origin> = [],
  // Whether the pad's switch is on "I suggested it".
  pub readonly is_prompting: Bool = false,
}
  // No two interviews have one number, so correcting or deleting one can't reach another.
  // allow(slow-guard): A browser has room for a few thousand interviews at most.
  claim every later in 0..@interviews.size {
    every earlier in 0..later { @interviews[earlier].number != @interviews[later].number }
  }

  // An interview counts once, however it got here. The pad has a finished one's number just if it's
  // a correction of that one.
  // allow(slow-guard): As above.
  claim every later in 0..@interviews.size {
    every earlier in 0..later { not @interviews[earlier].is_same_as(@interviews[later]) }
  }

  claim if @open is some(open) {
    every interview in @interviews {
      interview.is_same_as(open) == (interview.number == open.number)
    }
  }

  // No number is given out again, even after its interview has been deleted.
  claim every interview in @interviews { interview.number <= @last_number }
  claim every method { @last_number >= old @last_number }

  // Nothing else touches a finished interview, even a method that's added later.
  claim every method except [finish, delete, add, take_version] { @interviews == old @interviews }

  // The switch stays as it was put until its interview ends, and the next one starts with it off.
  claim @open is not none or not @is_prompting
  claim every method except [set_prompting] {
    @is_prompting == (old @is_prompting and @open is not none)
  }

pub Study is Json

pub fn Study.new() -> Study { Study {} }

pub fn Study.find(self, number: Int) -> read Interview? {
  @interviews.first_where(interview => interview.number == number)
}

pub fn Study.last_recorded_here(self) -> read Interview? {
  claim result?.added_from is none

  @interviews.last_where(interview => interview.added_from is none)
}

// The topic that the interviewer was last working on.
pub fn Study.latest_topic(self) -> Topic {
  @open?.details.topic else @last_recorded_here()?.details.topic else :money
}

pub spec fn Study.has_interview(self, number: Int) -> Bool {
  any interview in @interviews { interview.number == number }
}

// What's on the pad, unless it's a correction of a finished interview.
pub fn Study.unfinished(self) -> read Interview? {
  if @open is some(open) and @find(open.number) is none { @open } else { none }
}

// A backup's study as it's restored. An unfinished interview with no words gets a new stamp, since
// each browser that has it may go on to a different volunteer.
pub fn Study.restored(take self, stamp: Str) -> Study {
  require @open?.stamp != stamp and @interviews.all(it => it.stamp != stamp)
  claim identical(result, Study { ..self, open: result.open, is_prompting: result.is_prompting })
  claim if @open is some(was) and was.entries.is_empty() and not @has_interview(was.number) {
    result.open is some(now)
      and now.number == was.number
      and now.details == was.details
      and now.entries.is_empty()
      and now.stamp == stamp
      and not now.is_same_as(was)
      and not result.is_prompting
  } else {
    identical(result, self)
  }

  if @unfinished() is some(open) and open.entries.is_empty() {
    fresh = Interview(open.number, open.details, stamp)
    return Study { ..self, open: fresh, is_prompting: false }
  }

  self
}

// An interview that's already on the pad is never replaced, by this or by `reopen`.
pub fn Study.start(edit self, details: Details, stamp: Str) {
  require not @interviews.any(it => it.original_number() == @last_number + 1 and it.stamp == stamp)
  claim identical(self, Study { ..old self, open: @open })
  claim if old @open is not none { identical(self, old self) }

  // Its number is a new one, so finishing it will replace no other interview.
  claim if old @open is none {
    @open is some(started)
      and started.number > @last_number
      and not @has_interview(started.number)
      and started.details == details
      and started.stamp == stamp
      and started.added_from is none
      and started.entries.is_empty()
  }

  if @open is none { @open = Interview(@last_number + 1, details, stamp) }
}

pub fn Study.reopen(edit self, number: Int) {
  claim identical(self, Study { ..old self, open: @open })
  claim if old @open is not none or not @has_interview(number) { identical(self, old self) }
  claim every interview in @interviews {
    if old @open is none and interview.number == number { @open == interview }
  }

  if @open is none { @open = @find(number) }
}

pub fn Study.change_open(edit self, change: fn(edit Interview)) {
  claim identical(self, Study { ..old self, open: @open })
  claim @open?.number == old @open?.number

  if edit @open is some(interview) { change(edit interview) }
}

pub fn Study.set_prompting(edit self, is_on: Bool) {
  claim identical(self, Study { ..old self, is_prompting: is_on and old @open is not none })

  @is_prompting = is_on and @open is not none
}

// For Undo, Redo and Restore, which replace the `present` study. They leave the switch as it is,
// if the same interview stays on the pad.
pub fn Study.with_switch_of(take self, present: Study) -> Study {
  claim identical(result, Study { ..self, is_prompting: result.is_prompting })
  claim result.is_prompting
    == (if @open?.origin() == present.open?.origin() {
      present.is_prompting
    } else {
      @is_prompting
    })

  if @open is some(open) and present.has_on_pad(open) { @set_prompting(present.is_prompting) }
  self
}

// `typed` has had any question mark taken off.
pub fn Study.add_word(edit self, typed: Str, had_question_mark: Bool) {
  claim identical(self, Study { ..old self, open: @open })
  claim if old @open is some(was) and not spelling.tidy(typed).is_empty() {
    @open is some(now)
      and now.entries.last() is some(added)
      and now.entries == was.entries + [added]
      and added.is_prompted == (had_question_mark or @is_prompting)
  }

  is_prompted = had_question_mark or @is_prompting
  @change_open(open => open.add(typed, is_prompted))
}

// A corrected interview takes its old place, so it's never counted twice. A new one goes before any
// that were added while it was on the pad, so their spelling of its neighborhood doesn't win.
pub fn Study.finish(edit self) {
  claim @open is none and @has_same_decisions(old self) and @deleted == old @deleted
  claim match old @open {
    none => identical(self, old self)
    some(finished) => if old @has_interview(finished.number) {
      every at, was in old @interviews {
        if was.number == finished.number {
          @interviews == (old @interviews).with_item_at(at, finished)
        }
      }
    } else {
      spec at = old @place_for(finished.number)
      @interviews == (old @interviews)[..at] + [finished] + (old @interviews)[at..]
    }
  }

  finished = @open.take() else return
  @is_prompting = false
  place = @place_for(finished.number)
  @last_number = max(@last_number, finished.number)
  match @interviews.find_where(interview => interview.number == finished.number) {
    some(at) => @interviews[at] = finished
    none => @interviews.insert(place, finished)
  }
}

fn Study.place_for(self, number: Int) -> Int {
  claim 0 <= result <= @interviews.size
  claim if @interviews.all(it => it.number < number) { result == @interviews.size }

  @interviews.find_where(interview => interview.number > number) else @interviews.size
}

pub fn Study.discard(edit self) {
  claim identical(self, Study { ..old self, open: none, is_prompting: false })

  @open = none
  @is_prompting = false
}

pub fn Study.delete(edit self, number: Int) {
  claim @has_same_decisions(old self)
  claim @open == (if old @open?.number == number { none } else { old @open })
  claim if not old @has_interview(number) { @interviews == old @interviews }
  claim every at, interview in old @interviews {
    if interview.number == number { @interviews == (old @interviews).without(at) }
  }

  claim every origin: Origin {
    @deleted.has(origin) == (old @deleted.has(origin) or old @find(number)?.origin() == origin)
  }

  if @interviews.find_where(interview => interview.number == number) is some(at) {
    @deleted.push_unique(@interviews.remove(at).origin())
  }

  if @open?.number == number { @discard() }
}

pub fn Study.has_on_pad(self, theirs: Interview) -> Bool {
  @open is some(open) and open.is_same_as(theirs)
}

pub spec fn Study.has_version_of(self, theirs: Interview) -> Bool {
  @has_on_pad(theirs) or any mine in @interviews { mine.is_same_as(theirs) }
}

// This study's version of a backup's interview. That's the pad's only if it's unfinished here, as
// when another browser restored this study and finished it.
pub fn Study.version_of(self, theirs: Interview) -> read Interview? {
  claim (result is not none) == @has_version_of(theirs)

  if @interviews.first_where(it => it.is_same_as(theirs)) is some(mine) { return mine }
  if @has_on_pad(theirs) { @open } else { none }
}

// The pad's number is in use, though it isn't counted until its interview is finished.
pub fn Study.next_unused_number(self) -> Int {
  max(@last_number, @open?.number else @last_number) + 1
}

pub fn Study.add(edit self, theirs: Interview) {
  proved require not @has_version_of(theirs)
  claim @open == old @open and @has_same_decisions(old self) and @deleted == old @deleted
  claim @interviews == old @interviews + [theirs.added_as(old @next_unused_number())]
  claim @next_unused_number() == old @next_unused_number() + 1

  @last_number = @next_unused_number()
  @interviews.push(theirs.added_as(@last_number))
}

// An interview that's on the pad keeps its version, since saving the pad would undo the change.
pub fn Study.take_version(edit self, theirs: Interview) {
  claim identical(self, Study { ..old self, interviews: @interviews })
  claim @interviews.size == old @interviews.size
  claim every at, was in old @interviews {
    @interviews[at]
      == (if was.is_same_as(theirs) and not @has_on_pad(theirs) {
        was.in_version(theirs)
      } else {
        was
      })
  }

  if @has_on_pad(theirs) { return }
  at = @interviews.find_where(it => it.is_same_as(theirs)) else return
  @interviews[at] = @interviews[at].in_version(theirs)
}

pub spec fn Study.has_same_decisions(self, other: Study) -> Bool {
  identical(@merges, other.merges) and @kept_apart == other.kept_apart
}

pub spec fn first_written(interviews: [Interview], key: Str) -> Text? {
  interviews.first_where(it => spelling.key(it.details.neighborhood) == key)?.details.neighborhood
}

// Each neighborhood as it was first written, by its spelling's key.
pub fn Study.neighborhood_names(self) -> Map<Text, Text> {
  claim every key: Text { result.get(key) == first_written(@interviews, key) }

  var names = Map<Text, Text>()
  for interview in @interviews {
    name = interview.details.neighborhood
    _ = names.get_or_insert(spelling.key(name), name)
  }

  names
}

pub fn Study.neighborhoods(self) -> List<Text> {
  @neighborhood_names().values().sorted_by(name => spelling.key(name))
}

pub fn Study.interviews_about(self, topic: Topic) -> List<Interview> {
  @interviews.filter(interview => interview.details.topic == topic)
}

// What's scored for a topic: each of its finished interviews once, with that topic's merges.
pub fn Study.listings(self, topic: Topic) -> List<Listing> {
  spec scored = @interviews.filter(interview => interview.details.topic == topic)
  claim result.size == scored.size
  claim every at, interview in scored {
    result[at].mentions == interview.mentions(@merges_for(topic))
  }

  claim every at, interview in scored {
    result[at].number == interview.number
      and result[at].day == interview.details.day
      and result[at].neighborhood
        == first_written(@interviews, spelling.key(interview.details.neighborhood))
  }

  // A neighborhood is never split by how it was typed, or joined with another.
  claim every a in 0..scored.size {
    every b in 0..scored.size {
      (result[a].neighborhood == result[b].neighborhood)
        == (spelling.key(scored[a].details.neighborhood)
          == spelling.key(scored[b].details.neighborhood))
    }
  }

  names = @neighborhood_names()
  @interviews_about(topic).map(interview => Listing {
    number: interview.number,
    day: interview.details.day,
    neighborhood: names[spelling.key(interview.details.neighborhood)],
    mentions: interview.mentions(@merges_for(topic)),
  })
}

pub fn Study.merges_for(self, topic: Topic) -> read Merges { @merges.about(topic) }

pub fn Study.proposals(self, topic: Topic) -> List<Proposal> {
  // A ruling still stands after either of its words has been merged into another spelling.
  merges = @merges_for(topic)
  ruled = Set.of(
    @kept_apart.map(
      pair => KeptApart(pair.topic, merges.word_for(pair.first), merges.word_for(pair.second))
    )
  )
  variants.propose(@listings(topic), merges)
    .filter(it => not ruled.has(KeptApart(topic, it.usual.word, it.other.word)))
}

// The pairs that were kept apart, less any that have been merged by hand since.
pub fn Study.still_apart(self, topic: Topic) -> List<KeptApart> {
  merges = @merges_for(topic)
  @kept_apart.filter(
    pair => pair.topic == topic and merges.word_for(pair.first) != merges.word_for(pair.second)
  )
}

// Returns false if the merge was refused. No interview is touched, by this or by `unmerge`.
pub fn Study.merge(edit self, topic: Topic, variant: Str, word: Str) -> ignorable Bool {
  claim identical(self, Study { ..old self, merges: @merges })
  spec was = old @merges_for(topic)
  claim result == (variant != word and not was.is_variant(variant) and not was.is_variant(word))
  claim if result {
    @merges_for(topic).links == was.links + [Link { variant, word }]
  } else {
    identical(self, old self)
  }

  claim every other: Topic {
    other == topic or @merges_for(other) == old @merges_for(other)
  }

  @merges.about(topic).merge(variant, word)
}

pub fn Study.unmerge(edit self, topic: Topic, variant: Str) {
  claim identical(self, Study { ..old self, merges: @merges })
  claim if not old @merges_for(topic).is_variant(variant) { identical(self, old self) }
  spec was = old @merges_for(topic).links
  claim every at, link in was {
    if link.variant == variant { @merges_for(topic).links == was.without(at) }
  }

  claim every other: Topic {
    other == topic or @merges_for(other) == old @merges_for(other)
  }

  @merges.about(topic).unmerge(variant)
}

// Lets an old name stand by itself. A pair that was kept apart under that name stays with the word.
pub fn Study.free(edit self, topic: Topic, name: Str) {
  claim identical(self, Study { ..old self, merges: @merges, kept_apart: @kept_apart })
  spec was = old @merges_for(topic)
  claim if was.name_after(name) is none {
    identical(self, old self)
  } else {
    not @merges_for(topic).is_variant(name)
  }

  claim every text: Text {
    text == name or followed(@merges_for(topic).links, text) == followed(was.links, text)
  }

  claim every other: Topic {
    other == topic or @merges_for(other) == old @merges_for(other)
  }

  claim @kept_apart.size == old @kept_apart.size
  claim every at, pair in old @kept_apart {
    @kept_apart[at] == pair or (pair.topic == topic and (pair.first == name or pair.second == name))
  }

  next = @merges_for(topic).name_after(name) else return
  @merges.about(topic).free(name)
  @kept_apart = @kept_apart.map(pair => pair.respelled(topic, name, next))
}

// renaming.stet says which renames are allowed.
pub fn Study.rename(edit self, topic: Topic, rename: Rename) {
  claim identical(self, Study { ..old self, merges: @merges })
  claim @merges_for(topic) == (old @merges_for(topic)).renamed(rename)
  claim every other: Topic {
    other == topic or @merges_for(other) == old @merges_for(other)
  }

  edit merges = @merges.about(topic)
  merges = merges.renamed(rename)
}

// A pair that's kept apart, under its words' latest names.
pub fn Study.as_named(self, pair: KeptApart) -> KeptApart {
  merges = @merges_for(pair.topic)
  KeptApart(pair.topic, merges.name_for(pair.first), merges.name_for(pair.second))
}

// This is done to every study as it's read.
pub fn Study.converted(take self) -> Study { @with_straight_decisions().with_stamps() }

// A study from before backups could be added has no stamps. A correction that's on its pad takes
// the finished interview's.
fn Study.with_stamps(take self) -> Study {
  claim identical(result, Study { ..self, interviews: result.interviews, open: result.open })
  claim result.interviews.size == @interviews.size
  claim every at, was in @interviews { is_only_stamped(was, result.interviews[at]) }
  claim match @open {
    none => result.open is none
    some(was) => result.open is some(now) and is_only_stamped(was, now)
  }

  has_added = @open?.added_from is not none or @interviews.any(it => it.added_from is not none)
  if has_added { return self }
  open = @open.map(it => it.with_stamp_from(@find(it.number) else it))
  if @interviews.all(it => not it.stamp.is_empty()) { return Study { ..self, open } }
  Study { ..self, interviews: @interviews.map(it => it.with_stamp_from(it)), open }
}

spec fn is_only_stamped(was: Interview, now: Interview) -> Bool {
  now.number == was.number
    and now.details == was.details
    and now.entries == was.entries
    and now.added_from == was.added_from
    and (was.stamp.is_empty() or now.stamp == was.stamp)
}

// A study that was saved when ‘ and ʼ weren't apostrophes may have them in its merges and rulings,
// which go by spellings' keys.
fn Study.with_straight_decisions(take self) -> Study {
  claim identical(result, Study { ..self, merges: result.merges, kept_apart: result.kept_apart })
  claim every topic: Topic {
    spec was = @merges_for(topic).links
    spec now = result.merges_for(topic).links
    every a: Text {
      every b: Text {
        if followed(was, a) == followed(was, b) {
          followed(now, straightened(a)) == followed(now, straightened(b))
        }
      }
    }
  }

  pairs =
    @kept_apart.map(it => KeptApart(it.topic, straightened(it.first), straightened(it.second)))
  Study {
    ..self,
    merges: TopicMerges {
      money: @merges.money.with_straight_apostrophes(),
      friends: @merges.friends.with_straight_apostrophes(),
      buses: @merges.buses.with_straight_apostrophes(),
    },
    kept_apart: Set.of(pairs.filter(pair => pair.first != pair.second)).keys(),
  }
}

pub proof fn a_merge_is_undone_exactly(before: Study, topic: Topic, variant: Str, word: Str) {
  claim identical(merged_and_undone(before, topic, variant, word), before)
}

spec fn merged_and_undone(before: Study, topic: Topic, variant: Str, word: Str) -> Study {
  var study = before
  if study.merge(topic, variant, word) { study.unmerge(topic, variant) }
  study
}
