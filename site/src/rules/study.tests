import json
import ./helpers { details, record, said }

fn two_interviews() -> Study {
  var study = Study()
  record(edit study, "Kibera", "Dooh ganji doh?")
  record(edit study, "Dandora", "mullah")
  study
}

fn transcripts(study: Study) -> List<Text> {
  study.interviews.map(interview => "{interview.number}: {interview.transcript()}")
}

test "entries are added, marked and removed, and blank ones are ignored" {
  var interview = Interview(1, details("Kibera"), "stamp")
  for typed in [" mtu  wangu", "  ", "beshte", "beshte"] { interview.add(typed) }
  interview.remove(2)
  interview.mark(3, true)
  expect interview.transcript() == "mtu wangu, [beshte]"
}

test "a correction counts only once it's finished, and then in the old place" {
  var study = two_interviews()
  study.reopen(1)
  study.change_open(open => open.remove(2))
  expect transcripts(study) == ["1: Dooh, ganji, [doh]", "2: mullah"]
  study.finish()
  study.finish()
  expect transcripts(study) == ["1: Dooh, [doh]", "2: mullah"]
}

test "a correction that's discarded changes nothing" {
  var study = two_interviews()
  study.reopen(1)
  study.change_open(open => open.add("chapaa"))
  study.discard()
  expect study == two_interviews()
}

test "a deleted interview leaves the pad, and its number isn't used again" {
  var study = two_interviews()
  study.reopen(2)
  study.delete(2)
  record(edit study, "Kibera", "chapaa")
  expect transcripts(study) == ["1: Dooh, ganji, [doh]", "3: chapaa"]
}

test "a neighborhood is the same whatever its capitals" {
  var study = two_interviews()
  record(edit study, "KIBERA", "doh")
  expect study.neighborhoods() == ["Dandora", "Kibera"]
}

test "a merge applies to one topic, and keeps the spellings" {
  var study = two_interviews()
  study.merge(:money, "dooh", "doh")
  expect study.interviews[0].mentions(study.merges_for(:money)) == said("doh ganji doh?")
  expect study.interviews[0].mentions(study.merges_for(:buses)) == said("dooh ganji doh?")
  expect transcripts(study) == transcripts(two_interviews())
  study.unmerge(:money, "dooh")
  expect json.encode(study) == json.encode(two_interviews())
}

test "words that were kept apart aren't proposed again, even under a new spelling" {
  var study = Study()
  for topic in [Topic.money, :buses] { record(edit study, "Kibera", "chapaa chapa chapua", topic) }
  study.keep_apart(KeptApart(:money, "chapua", "chapa"))
  study.merge(:money, "chapa", "chapaa")
  expect study.proposals(:money).is_empty()
  expect study.proposals(:buses).size == 3
}

// Each of the first four is one slip from the next, and from no other.
type Spelled = beshte | beste | besti | bestia | morio | morioh

test "look-alike spellings stay proposed, through any merges, until they're one word" (
  asked: List<(Spelled, Spelled)>,
) {
  var study = Study()
  for spelled in Spelled.all { record(edit study, "Kibera", spelled.name) }
  alike = study.proposals(:money).map(it => (it.usual.word, it.other.word))
  expect alike.size == 4

  for (variant, word) in asked { study.merge(:money, variant.name, word.name) }
  made = study.merges_for(:money)
  waiting = alike
    .map(((a, b)) => KeptApart(:money, made.word_for(a), made.word_for(b)))
    .filter(pair => pair.first != pair.second)
  proposed = study.proposals(:money).map(it => KeptApart(:money, it.usual.word, it.other.word))
  expect waiting.all(pair => proposed.count(it => it == pair) == 1)
  expect proposed.all(pair => waiting.has(pair))
}

test "different amounts aren't proposed as variants, but can be merged by hand" {
  var study = Study()
  study.start(details("Kibera"), "stamp")
  for typed in ["50", "500", "10 bob", "20 bob", "20bob", "ma3", "mathree"] {
    study.change_open(open => open.add(typed))
  }

  study.finish()
  expect study.proposals(:money).map(it => "{it.usual.word}, {it.other.word}")
    == ["20 bob, 20bob", "ma3, mathree"]
  expect study.merge(:money, "50", "500")
}
