// Whether further interviews still bring new words. A prompted word is never a new one.
import ./ranking { Listing }
import ./recall

pub const recent_interviews = 5
const fewest_to_judge = 6

pub table Verdict | label: Str         | advice: Str {
  too_early       | "Too early to say" | "It takes a few more interviews to see a trend."
  growing         | "Still growing"    | "Keep going. Another interview is likely to bring a new word."
  slowing         | "Slowing down"     | "New words are getting rarer, but they’re still coming."
  level           | "Leveled off"      | "More interviews like these will seldom bring a new word."
}

// What one interview added, and how many words were known after it.
pub data Step { key number: Int, neighborhood: Text, new_words: List<Text>, total: Int }

// `named_once` counts the words that just one volunteer named, and `named_twice` just two.
pub data Growth { steps: List<Step>, named_once: Int, named_twice: Int }

fn volunteered(listing: Listing) -> List<Text> {
  words = Set.of(listing.mentions.map(mention => mention.word)).keys()
  words.filter(word => recall.recall_of(listing.mentions, word) is not none)
}

pub fn growth_of(listings: [Listing]) -> Growth {
  var counts = Map<Text, Int>(), steps = List<Step>()
  for listing in listings {
    words = volunteered(listing)
    new_words = words.filter(word => not counts.has(word))
    for word in words { counts.increment(word) }
    steps.push(Step {
      number: listing.number,
      neighborhood: listing.neighborhood,
      new_words,
      total: counts.size,
    })
  }

  Growth {
    steps,
    named_once: counts.count((_, count) => count == 1),
    named_twice: counts.count((_, count) => count == 2),
  }
}

pub fn Growth.total(self) -> Int { @steps.last()?.total else 0 }

pub fn Growth.recently_new(self) -> Int {
  @steps.last_items(recent_interviews).sum(step => step.new_words.size)
}

// The words to expect from `more` interviews. By Good and Turing's estimate, the next volunteer has
// as many words to themselves as the average one so far. Each later one has fewer, by Chao's ratio.
pub fn Growth.expected_from(self, more: Int) -> F64 {
  if @named_once == 0 { return 0.0 }
  lone = F64((@steps.size - 1) * @named_once)
  ratio = if @named_twice == 0 { 1.0 } else { lone / (lone + F64(2 * @named_twice)) }
  var next = F64(@named_once) / F64(@steps.size), total = 0.0
  for _ in 0..more {
    total += next
    next *= ratio
  }

  total
}

// Slang changes, so a late run of new words means that it isn't level, whatever the estimate says.
pub fn Growth.verdict(self) -> Verdict {
  if @steps.size < fewest_to_judge or @total() == 0 { return :too_early }
  expected = @expected_from(1)
  if expected >= 1.0 { return :growing }
  if expected >= 0.25 or @recently_new() > 1 { :slowing } else { :level }
}
