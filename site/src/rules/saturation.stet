// Whether further interviews still bring new words. A prompted word is never a new one.
import ./ranking { Listing }
import ./recall { is_volunteered }

pub const recent_interviews = 5
const fewest_to_judge = 6

pub table Verdict | label: Str         | advice: Str {
  too_early       | "Too early to say" | "It takes a few more interviews to see a trend."
  growing         | "Still growing"    | "Keep going. Another interview is likely to bring a new word."
  slowing         | "Slowing down"     | "New words are getting rarer, but they’re still coming."
  level           | "Leveled off"      | "More interviews like these will seldom bring a new word."
}

// What one interview added, and how many words were known after it.
pub data Step { key number: Int, neighborhood: Text, new_words: List<Text>, total: Int }

// `named_once` counts the words that just one volunteer named, and `named_twice` just two.
pub data Growth { steps: List<Step>, named_once: Int, named_twice: Int }

// The order for growth. By number alone, the latest interviews would be the last phone's that was
// added.
pub fn by_date(listings: [Listing]) -> List<Listing> {
  claim is_permutation(result, listings)
  claim every at in 1..result.size {
    spec before = result[at - 1]
    before.day < result[at].day
      or (before.day == result[at].day and before.number <= result[at].number)
  }

  listings.sorted_by(listing => (listing.day, listing.number))
}

fn volunteered(listing: Listing) -> List<Text> {
  claim result.all_distinct(word => word)
  claim every word: Text { result.has(word) == is_volunteered(listing.mentions, word) }

  words = Set.of(listing.mentions.map(mention => mention.word)).keys()
  words.filter(word => recall.recall_of(listing.mentions, word) is not none)
}

pub spec fn volunteers_of(listings: [Listing], word: Str) -> Int {
  listings.count(listing => is_volunteered(listing.mentions, word))
}

pub fn growth_of(listings: [Listing]) -> Growth {
  claim result.steps.size == listings.size
  claim every at, step in result.steps { is_step_for(step, listings, at) }
  claim every at, step in result.steps {
    step.total == result.steps[..at + 1].sum(it => it.new_words.size)
  }

  spec known = result.steps.flat_map(step => step.new_words)
  claim result.named_once == known.count(word => volunteers_of(listings, word) == 1)
  claim result.named_twice == known.count(word => volunteers_of(listings, word) == 2)

  var counts = Map<Text, Int>(), steps = List<Step>()
  for next, listing in listings {
    invariant steps.size == next
    invariant every at, step in steps { is_step_for(step, listings, at) }
    invariant every at, step in steps { step.total == steps[..at + 1].sum(it => it.new_words.size) }
    invariant counts.keys() == steps.flat_map(step => step.new_words)
    invariant counts.size == steps.sum(it => it.new_words.size)
    invariant every word: Text {
      (counts.get(word) else 0) == volunteers_of(listings[..next], word)
        and counts.has(word) == (volunteers_of(listings[..next], word) > 0)
    }

    words = volunteered(listing)
    new_words = words.filter(word => not counts.has(word))
    spec before = counts
    for done, counted in words {
      invariant counts.keys() == before.keys() + words[..done].filter(word => not before.has(word))
      invariant every word: Text {
        (counts.get(word) else 0) == (before.get(word) else 0) + Int(words[..done].has(word))
          and counts.has(word) == (before.has(word) or words[..done].has(word))
      }

      counts.increment(counted)
    }

    steps.push(Step {
      number: listing.number,
      neighborhood: listing.neighborhood,
      new_words,
      total: counts.size,
    })
  }

  Growth {
    steps,
    named_once: counts.count((_, count) => count == 1),
    named_twice: counts.count((_, count) => count == 2),
  }
}

// A word is new just once, in the first interview where a volunteer thought of it.
pub spec fn is_step_for(step: Step, listings: [Listing], at: Int) -> Bool {
  require 0 <= at < listings.size

  step.number == listings[at].number
    and step.neighborhood == listings[at].neighborhood
    and step.new_words.all_distinct(word => word)
    and every word: Text {
      step.new_words.has(word)
        == (is_volunteered(listings[at].mentions, word)
          and volunteers_of(listings[..at], word) == 0)
    }
}

pub fn Growth.total(self) -> Int { @steps.last()?.total else 0 }

pub fn Growth.recently_new(self) -> Int {
  @steps.last_items(recent_interviews).sum(step => step.new_words.size)
}

// The words to expect from `more` interviews. By Good and Turing's estimate, the next volunteer has
// as many words to themselves as the average one so far. Each later one has fewer, by Chao's ratio.
pub fn Growth.expected_from(self, more: Int) -> F64 {
  if @named_once == 0 { return 0.0 }
  lone = F64((@steps.size - 1) * @named_once)
  ratio = if @named_twice == 0 { 1.0 } else { lone / (lone + F64(2 * @named_twice)) }
  var next = F64(@named_once) / F64(@steps.size), total = 0.0
  for _ in 0..more {
    total += next
    next *= ratio
  }

  total
}

// Slang changes, so a late run of new words means that it isn't level, whatever the estimate says.
pub fn Growth.verdict(self) -> Verdict {
  if @steps.size < fewest_to_judge or @total() == 0 { return :too_early }
  expected = @expected_from(1)
  if expected >= 1.0 { return :growing }
  if expected >= 0.25 or @recently_new() > 1 { :slowing } else { :level }
}
