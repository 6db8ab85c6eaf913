// The words that the pad offers, to tap or to finish typing.
import ./interview { Interview, Topic }
import ./merges { Merges }
import ./spelling

// Well-known words, so that there's something to tap in the very first interview.
table starters(topic: Topic) -> Str {
  :money   => "chapaa doh ganji mkwanja mullah"
  :friends => "arif beshte boyz morio msee"
  :buses   => "buu manyanga mat mathree nganya"
}

// How many of the interviews have each spelling, whether or not it was prompted.
pub fn spelling_counts(interviews: [Interview]) -> Map<Text, Int> {
  var counts = Map<Text, Int>()
  for interview in interviews {
    for key in Set.of(interview.entries.map(entry => spelling.key(entry.spelling))) {
      counts.increment(key)
    }
  }

  counts
}

// The commonest words. They're in alphabetical order, so that a finger learns where each one is.
pub fn tiles(topic: Topic, counts: Map<Text, Int>, merges: Merges, limit: Size = 40) -> List<Text> {
  var totals = Map<Text, Int>()
  for key, count in counts { totals.get_or_insert(merges.word_for(key), 0) += count }
  for starter in starters(topic).words() { _ = totals.get_or_insert(merges.word_for(starter), 0) }
  totals.keys().sorted_by(word => -totals[word]).first_items(limit).sorted()
}

// The spellings that have what's typed in them. Those that start with it come first.
pub fn completions(typed: Str, counts: Map<Text, Int>) -> List<Text> {
  part = spelling.key(typed)
  if part.is_empty() { return [] }
  found = counts.keys().filter(key => key.contains(part))
  found.sorted_by(key => (not key.starts_with(part), -counts[key])).first_items(6).list()
}
