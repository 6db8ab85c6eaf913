// Bringing up to date a study that an earlier version saved.
part of study

// This is done to every study as it's read.
pub fn Study.converted(take self) -> Study { @with_straight_decisions().with_stamps() }

// A study from before backups could be added has no stamps. A correction that's on its pad takes
// the finished interview's.
fn Study.with_stamps(take self) -> Study {
  claim identical(result, Study { ..self, interviews: result.interviews, open: result.open })
  claim result.interviews.size == @interviews.size
  claim every at, was in @interviews { is_only_stamped(was, result.interviews[at]) }
  claim match @open {
    none => result.open is none
    some(was) => result.open is some(now) and is_only_stamped(was, now)
  }

  has_added = @open?.added_from is not none or @interviews.any(it => it.added_from is not none)
  if has_added { return self }
  open = @open.map(it => it.with_stamp_from(@find(it.number) else it))
  if @interviews.all(it => not it.stamp.is_empty()) { return Study { ..self, open } }
  Study { ..self, interviews: @interviews.map(it => it.with_stamp_from(it)), open }
}

spec fn is_only_stamped(was: Interview, now: Interview) -> Bool {
  now.number == was.number
    and now.details == was.details
    and now.entries == was.entries
    and now.added_from == was.added_from
    and (was.stamp.is_empty() or now.stamp == was.stamp)
}

// A study that was saved when ‘ and ʼ weren't apostrophes may have them in its merges and rulings,
// which go by spellings' keys.
fn Study.with_straight_decisions(take self) -> Study {
  claim identical(result, Study { ..self, merges: result.merges, kept_apart: result.kept_apart })
  claim every topic: Topic {
    spec was = @merges_for(topic).links
    spec now = result.merges_for(topic).links
    every a: Text {
      every b: Text {
        if followed(was, a) == followed(was, b) {
          followed(now, straightened(a)) == followed(now, straightened(b))
        }
      }
    }
  }

  pairs =
    @kept_apart.map(it => KeptApart(it.topic, straightened(it.first), straightened(it.second)))
  Study {
    ..self,
    merges: TopicMerges {
      money: @merges.money.with_straight_apostrophes(),
      friends: @merges.friends.with_straight_apostrophes(),
      buses: @merges.buses.with_straight_apostrophes(),
    },
    kept_apart: Set.of(pairs.filter(pair => pair.first != pair.second)).keys(),
  }
}
