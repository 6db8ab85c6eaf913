// All that's saved: the interviews, and what has been decided about their spellings. This file has
// the rules that a study always keeps, and its finished interviews. Its parts have the other edits.
import json { Json }
import ./interview { Details, Interview, Origin, Topic }
import ./merges { Link, Merges, Rename, followed }
import ./ranking { Listing }
import ./spelling { straightened }
import ./variants { Proposal }

part study/pad, study/spellings, study/kept_apart, study/their_interviews, study/older

pub type Study {
  // The finished interviews, by number. Only these are scored.
  pub readonly interviews: List<Interview> = [],
  // The one on the pad. While a finished one is being corrected, this is a copy of it.
  pub readonly open: Interview? = none,
  merges: TopicMerges = TopicMerges {},
  pub readonly kept_apart: List<KeptApart> = [],
  last_number: Int = 0,
  // The interviews that have ever been deleted here, so that no backup brings one back unasked.
  pub readonly deleted: List<Origin> = [],
  // Whether the pad's switch is on "I suggested it".
  pub readonly is_prompting: Bool = false,
}
  // No two interviews have one number, so correcting or deleting one can't reach another.
  // allow(slow-guard): A browser has room for a few thousand interviews at most.
  claim every later in 0..@interviews.size {
    every earlier in 0..later { @interviews[earlier].number != @interviews[later].number }
  }

  // An interview counts once, however it got here. The pad has a finished one's number just if it's
  // a correction of that one.
  // allow(slow-guard): As above.
  claim every later in 0..@interviews.size {
    every earlier in 0..later { not @interviews[earlier].is_same_as(@interviews[later]) }
  }

  claim if @open is some(open) {
    every interview in @interviews {
      interview.is_same_as(open) == (interview.number == open.number)
    }
  }

  // No number is given out again, even after its interview has been deleted.
  claim every interview in @interviews { interview.number <= @last_number }
  claim every method { @last_number >= old @last_number }

  // Nothing else touches a finished interview, even a method that's added later.
  claim every method except [finish, delete, add, take_version] { @interviews == old @interviews }

  // The switch stays as it was put until its interview ends, and the next one starts with it off.
  claim @open is not none or not @is_prompting
  claim every method except [set_prompting] {
    @is_prompting == (old @is_prompting and @open is not none)
  }

pub Study is Json

pub fn Study.new() -> Study { Study {} }

pub fn Study.find(self, number: Int) -> read Interview? {
  @interviews.first_where(interview => interview.number == number)
}

pub fn Study.last_recorded_here(self) -> read Interview? {
  claim result?.added_from is none

  @interviews.last_where(interview => interview.added_from is none)
}

// The topic that the interviewer was last working on.
pub fn Study.latest_topic(self) -> Topic {
  @open?.details.topic else @last_recorded_here()?.details.topic else :money
}

pub spec fn Study.has_interview(self, number: Int) -> Bool {
  any interview in @interviews { interview.number == number }
}

pub fn Study.delete(edit self, number: Int) {
  claim @has_same_decisions(old self)
  claim @open == (if old @open?.number == number { none } else { old @open })
  claim if not old @has_interview(number) { @interviews == old @interviews }
  claim every at, interview in old @interviews {
    if interview.number == number { @interviews == (old @interviews).without(at) }
  }

  claim every origin: Origin {
    @deleted.has(origin) == (old @deleted.has(origin) or old @find(number)?.origin() == origin)
  }

  if @interviews.find_where(interview => interview.number == number) is some(at) {
    @deleted.push_unique(@interviews.remove(at).origin())
  }

  if @open?.number == number { @discard() }
}

pub spec fn first_written(interviews: [Interview], key: Str) -> Text? {
  interviews.first_where(it => spelling.key(it.details.neighborhood) == key)?.details.neighborhood
}

// Each neighborhood as it was first written, by its spelling's key.
pub fn Study.neighborhood_names(self) -> Map<Text, Text> {
  claim every key: Text { result.get(key) == first_written(@interviews, key) }

  var names = Map<Text, Text>()
  for interview in @interviews {
    name = interview.details.neighborhood
    _ = names.get_or_insert(spelling.key(name), name)
  }

  names
}

pub fn Study.neighborhoods(self) -> List<Text> {
  @neighborhood_names().values().sorted_by(name => spelling.key(name))
}

pub fn Study.interviews_about(self, topic: Topic) -> List<Interview> {
  @interviews.filter(interview => interview.details.topic == topic)
}

// What's scored for a topic: each of its finished interviews once, with that topic's merges.
pub fn Study.listings(self, topic: Topic) -> List<Listing> {
  spec scored = @interviews.filter(interview => interview.details.topic == topic)
  claim result.size == scored.size
  claim every at, interview in scored {
    result[at].mentions == interview.mentions(@merges_for(topic))
  }

  claim every at, interview in scored {
    result[at].number == interview.number
      and result[at].day == interview.details.day
      and result[at].neighborhood
        == first_written(@interviews, spelling.key(interview.details.neighborhood))
  }

  // A neighborhood is never split by how it was typed, or joined with another.
  claim every a in 0..scored.size {
    every b in 0..scored.size {
      (result[a].neighborhood == result[b].neighborhood)
        == (spelling.key(scored[a].details.neighborhood)
          == spelling.key(scored[b].details.neighborhood))
    }
  }

  names = @neighborhood_names()
  @interviews_about(topic).map(interview => Listing {
    number: interview.number,
    day: interview.details.day,
    neighborhood: names[spelling.key(interview.details.neighborhood)],
    mentions: interview.mentions(@merges_for(topic)),
  })
}
