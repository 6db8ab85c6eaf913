// Compares the signature words with a plain version of README.md's rule, in whole numbers.
import random
import ./contrast
import ./helpers { Slang, january, said }
import ./ranking { Listing }

// A list has five words at most, so every score is a whole number of sixtieths.
data Tally { asked: Int, named: Int, sixtieths: Int }

fn tally(listings: [Listing], word: Str) -> Tally {
  var found = Tally { asked: listings.size, named: 0, sixtieths: 0 }
  for listing in listings {
    before = listing.mentions.find_where(it => it.word == word) else continue
    found.named += 1
    found.sixtieths += 60 * (listing.mentions.size - before) / listing.mentions.size
  }

  found
}

// The gap between two scores, times 60 and both numbers of interviews.
fn lead(a: Tally, b: Tally) -> Int { a.sixtieths * b.asked - b.sixtieths * a.asked }

fn choose(size: Int, chosen: Int) -> Int {
  if chosen < 0 or chosen > size { return 0 }
  if chosen == 0 { 1 } else { choose(size - 1, chosen - 1) * size / chosen }
}

fn is_firm(here: Tally, rest: Tally) -> Bool {
  named = here.named + rest.named
  ways = List.filled_by(named + 1, at => choose(here.asked, at) * choose(rest.asked, named - at))
  here.named * rest.asked > rest.named * here.asked
    and 100 * ways.filter(it => it <= ways[here.named]).sum() < ways.sum()
}

data Marker { word: Text, is_firm: Bool, lead: Int }

// Every word that meets the three conditions.
fn markers(listings: [Listing], name: Str) -> List<Marker> {
  others = listings.filter(it => it.neighborhood != name)
  Slang.all.filter_map(slang => {
    here = tally(listings.filter(it => it.neighborhood == name), slang.name)
    rest = tally(others, slang.name)
    if here.named < 2 or lead(here, rest) < 6 * here.asked * rest.asked { return none }
    for other in others {
      there = tally(others.filter(it => it.neighborhood == other.neighborhood), slang.name)
      if there.named >= 2 and lead(here, there) <= 0 { return none }
    }

    some(Marker { word: slang.name, is_firm: is_firm(here, rest), lead: lead(here, rest) })
  })
}

// Each place has a few words of its own, which it shares with others by luck.
fn drawn_study(edit rng: random.Rng) -> List<Listing> {
  var listings = List<Listing>()
  for place in 0..2 + rng.below(3) {
    var known = Slang.all.map(slang => "{slang.name}")
    rng.shuffle(edit known)
    known.truncate(1 + rng.below(5))
    for _ in 0..1 + rng.below(9) {
      if rng.chance(0.3) { rng.shuffle(edit known) }
      mentions = said(known.last_items(known.size - rng.below(2)).join(" "))
      listings.push(Listing {
        number: listings.size + 1,
        day: january(8),
        neighborhood: "{place}",
        mentions,
      })
    }
  }

  listings
}

test "a place's signature words are the best three that meet the rule" (seed: u32) {
  var rng = random.new(seed)
  listings = drawn_study(edit rng)
  for place in ranking.by_neighborhood(listings) {
    allowed = markers(listings, place.name)
    found = contrast.signature(place.listings, contrast.elsewhere(listings, place.name))
    shown = found.filter_map(it => allowed.first_where(marker => marker.word == it.word))
    expect shown.map(it => (it.word, it.is_firm)) == found.map(it => (it.word, it.is_firm()))

    // The rule doesn't say which of two equal gaps comes first.
    best = allowed.map(it => (it.is_firm, it.lead)).sorted().reversed()
    expect shown.map(it => (it.is_firm, it.lead)) == best.first_items(3)
  }
}
