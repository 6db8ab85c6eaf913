// Taking a backup's renames.
import random
import ./addition { Ticked, add_backup }
import ./decisions { offered }
import ./helpers { record, study_with_mbeca }
import ./ranking
import ./renaming { rename }
import ./study { KeptApart, Study }

// Each word is renamed to the next.
fn renamed(in_turn: Str) -> Study {
  var study = study_with_mbeca()
  list = in_turn.words().list()
  for at in 1..list.size { rename(edit study, :money, list[at - 1], list[at]) }
  study
}

fn listed(mine: Study, theirs: Study) -> List<Text> {
  offered(mine, theirs).filter_map(decision => {
    :rename(_, it) = decision else return none
    some("{it.words.join(" ")} > {it.rename.name}")
  })
}

fn with_all_ticked(mine: Study, theirs: Study) -> Study {
  var study = copy mine
  add_backup(edit study, theirs, Ticked { decisions: Set.of(offered(mine, theirs)) })
  study
}

fn words(study: Study) -> List<Text> { ranking.vocabulary(study.listings(:money)).sorted() }

test "a rename is listed, under my name for the word, just if it would change that" {
  (mine, theirs, expected) = each(
    ("mbeca", "mbeca mbesha mbesa", "mbeca > mbesa"),
    ("mbeca", "mbeca mbesha mbeca", ""),
    ("mbeca mbesha", "mbeca mbesha", ""),
    ("mbeca mbesha", "mbeca", ""),
    ("mbeca mbesha", "mbeca mbesha mbeca", "mbesha > mbeca"),
    ("mbeca mbesa", "mbeca mbesha", "mbesa > mbesha"),
    ("mbeca mbesa mbesha", "mbeca mbesha", ""),
    ("mbeca", "mbeca doh", "mbeca > doh"),
  )
  expect listed(renamed(mine), renamed(theirs)).join("; ") == expected
  if not expected.is_empty() {
    expect words(with_all_ticked(renamed(mine), renamed(theirs))) == words(renamed(theirs))
  }
}

test "a ticked rename leaves the study as my own would, whatever the name" {
  var mine = study_with_mbeca()
  record(edit mine, "Ngara", "mbeka mbesa dooh")
  mine.merge(:money, "mbeka", "mbeca")
  mine.merge(:money, "dooh", "doh")
  mine.keep_apart(KeptApart(:money, "ganji", "mbeca"))
  name = each("mbesha", "mbeka", "mbesa", "dooh", "doh", "ganji")
  var by_hand = copy mine
  rename(edit by_hand, :money, "mbeca", name)
  expect with_all_ticked(mine, renamed("mbeca {name}")) == by_hand
}

test "one tick brings along a name that they used only for a while" {
  var theirs = renamed("mbeca mbesha")
  record(edit theirs, "Ngara", "mbesha")
  rename(edit theirs, :money, "mbesha", "mbesa")
  expect listed(study_with_mbeca(), theirs) == ["mbeca mbesha > mbesa"]
  expect words(with_all_ticked(study_with_mbeca(), theirs)) == ["doh", "ganji", "mbesa"]
}

test "a rename that I have isn't listed once I've merged its word into another" {
  var mine = renamed("mbeca mbesha")
  mine.merge(:money, "mbesha", "doh")
  expect offered(mine, renamed("mbeca mbesha")).is_empty()
}

const names = ["mbeca", "mbesha", "mbesa", "mbeka", "doh", "dough", "ganji"]

// Does something that the page offers.
fn act(edit rng: random.Rng, edit study: Study) {
  known = words(study)
  (word, other) = (known[rng.below(known.size)], known[rng.below(known.size)])
  merges = study.merges_for(:money).merged()
  match rng.below(8) {
    0 => record(edit study, "Ngara", names[rng.below(names.size)])
    1 => study.merge(:money, word, other)
    2 => if word != other { study.keep_apart(KeptApart(:money, word, other)) }
    3 => if not merges.is_empty() {
      study.unmerge(:money, merges[rng.below(merges.size)].variant)
    }
    4 => study.free(:money, names[rng.below(names.size)])
    else => rename(edit study, :money, word, names[rng.below(names.size)])
  }
}

test "whatever they did, ticking it all gives me their results, and leaves nothing to offer" (
  seed: u32,
) {
  var rng = random.new(seed), theirs = study_with_mbeca()
  for _ in 0..14 {
    act(edit rng, edit theirs)
    mine = with_all_ticked(study_with_mbeca(), theirs)
    expect mine.listings(:money) == theirs.listings(:money)
    expect mine.listings(:friends) == study_with_mbeca().listings(:friends)
    expect offered(mine, theirs).is_empty() and offered(theirs, theirs).is_empty()
  }
}

test "whatever we both did, a rename that's made leaves none of its old names as a word" (
  seed: u32,
) {
  var rng = random.new(seed), mine = study_with_mbeca(), theirs = study_with_mbeca()
  for _ in 0..10 {
    act(edit rng, edit mine)
    act(edit rng, edit theirs)
    for offer in decisions.rehearse(mine, offered(mine, theirs), Set()) {
      :rename(_, it) = offer.decision else continue
      var after = copy mine
      add_backup(edit after, theirs, Ticked { decisions: Set.of([offer.decision]) })
      if offer.objection is not none {
        expect after.merges_for(:money) == mine.merges_for(:money)
        continue
      }

      for name in names.filter(name => theirs.merges_for(:money).name_for(name) == it.rename.name) {
        expect after.merges_for(:money).word_for(name) == it.rename.name
      }

      // Just the words that the line names are changed, and it says if any are merged.
      now = words(mine).map(word => after.merges_for(:money).word_for(word))
      expect (Set.of(now).size < now.size) == it.joins_my_words
      for at, word in words(mine) { expect (now[at] != word) == it.words.has(word) }
    }
  }
}

test "freeing a name gives a colleague nothing to tick, and each pair keeps its two words" (
  seed: u32,
) {
  var rng = random.new(seed), mine = study_with_mbeca()
  for _ in 0..14 {
    act(edit rng, edit mine)
    for name in names {
      var theirs = copy mine
      theirs.free(:money, name)
      expect offered(mine, theirs).is_empty()
      expect theirs.still_apart(:money).map(pair => theirs.as_shown(pair))
        == mine.still_apart(:money).map(pair => mine.as_shown(pair))
    }
  }
}
