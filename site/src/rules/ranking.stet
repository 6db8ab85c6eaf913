// Scores words across many interviews.
import time
import ./recall { Mention, full_points, is_heard, is_volunteered, named_at, salience }
import ./spelling

// An interview as the analysis sees it.
pub data Listing { key number: Int, day: time.Date, neighborhood: Text, mentions: List<Mention> }

// Each count is of interviews, out of the `asked` that were scored.
pub data Standing {
  key word: Text,
  asked: Int,
  named: Int = 0,
  named_first: Int = 0,
  prompted: Int = 0,
  points: Int = 0,
  position_total: Int = 0,
}

pub fn Standing.score(self) -> F64 { recall.average_score(@points, @asked) }

pub fn Standing.average_position(self) -> F64? {
  if @named == 0 { none } else { F64(@position_total) / F64(@named) }
}

pub fn standing_of(listings: [Listing], word: Str) -> Standing {
  claim result.word == word and result.asked == listings.size
  claim result.points == listings.sum(listing => salience(listing.mentions, word))
  claim result.named == listings.count(listing => is_volunteered(listing.mentions, word))
  claim result.named_first == listings.count(listing => named_at(listing.mentions, word) == 1)
  claim result.position_total == listings.sum(listing => named_at(listing.mentions, word))

  // However often it was said or suggested, an interview counts once and gives one score at most.
  claim result.named + result.prompted
    == listings.count(listing => is_heard(listing.mentions, word))
  claim 0 <= result.points <= result.named * full_points

  var standing = Standing { word, asked: listings.size }
  for at, listing in listings {
    // Each figure is as it's claimed above, for the interviews that have been read.
    invariant standing.points == listings[..at].sum(done => salience(done.mentions, word))
    invariant standing.named == listings[..at].count(done => is_volunteered(done.mentions, word))
    invariant standing.named_first
      == listings[..at].count(done => named_at(done.mentions, word) == 1)
    invariant standing.position_total == listings[..at].sum(done => named_at(done.mentions, word))
    invariant standing.named + standing.prompted
      == listings[..at].count(done => is_heard(done.mentions, word))

    if recall.recall_of(listing.mentions, word) is some(found) {
      standing.named += 1
      standing.points += found.points
      standing.position_total += found.position
      if found.position == 1 { standing.named_first += 1 }
    } else if recall.has_word(listing.mentions, word) {
      standing.prompted += 1
    }
  }

  standing
}

pub spec fn came_up(listings: [Listing], word: Str) -> Bool {
  any listing in listings { is_heard(listing.mentions, word) }
}

// Every word that came up, once each, in the order that they were first heard.
pub fn vocabulary(listings: [Listing]) -> List<Text> {
  claim result.all_distinct(word => word)
  claim every word: Text { result.has(word) == came_up(listings, word) }

  Set.of(listings.flat_map(listing => listing.mentions.map(mention => mention.word))).keys()
}

// Of two words with one score, the one that more people named goes first.
pub spec fn goes_above(a: Standing, b: Standing) -> Bool {
  if a.points != b.points { return a.points > b.points }
  if a.named != b.named { a.named > b.named } else { a.word < b.word }
}

// Puts the highest score first.
pub fn rank(listings: [Listing]) -> List<Standing> {
  claim is_permutation(result, vocabulary(listings).map(word => standing_of(listings, word)))
  claim every at in 1..result.size { result[at - 1].points >= result[at].points }
  claim result.strictly_sorted(goes_above)

  // Each word that came up has just one row, with its own figures, and no other word has any.
  claim result.all_distinct(row => row.word)
  claim every word: Text {
    result.any(row => row.word == word) == came_up(listings, word)
  }

  claim every row in result { row == standing_of(listings, row.word) }

  standings = vocabulary(listings).map(word => standing_of(listings, word))
  standings.sorted_by(standing => (-standing.points, -standing.named, standing.word[..]))
}

// How many volunteers named the word first, second and so on. The last count takes in all the rest.
pub fn position_counts(listings: [Listing], word: Str, positions: Size) -> List<Int> {
  require positions > 0
  claim result.size == positions
  claim every at, count in result {
    count == listings.count(listing => min(named_at(listing.mentions, word), positions) == at + 1)
  }

  // Each volunteer who thought of the word is counted once, and nobody else is.
  claim result.sum() == listings.count(listing => is_volunteered(listing.mentions, word))

  var counts = List.filled(positions, 0)
  for listing in listings {
    found = recall.recall_of(listing.mentions, word) else continue
    counts[min(found.position, positions) - 1] += 1
  }

  counts
}

pub data Place { key name: Text, listings: List<Listing> }

// The places are in alphabetical order, and each one's interviews stay in theirs.
pub fn by_neighborhood(listings: [Listing]) -> List<Place> {
  claim result.all_distinct(place => place.name)
  claim every place in result {
    place.listings == listings.filter(listing => listing.neighborhood == place.name)
      and not place.listings.is_empty()
  }

  // No interview is left out of the comparison, or counted in two places.
  claim every listing in listings { result.any(place => place.listings.has(listing)) }
  claim every at, place in result {
    every listing in place.listings { result[..at].all(other => not other.listings.has(listing)) }
  }

  claim result.sum(place => place.listings.size) == listings.size

  groups = listings.group_by(listing => listing.neighborhood)
  places = groups.map((name, held) => Place { name, listings: held })
  prove places.sum(place => place.listings.size) == listings.size by {
    sum_by_groups(listings, listing => listing.neighborhood, groups, _ => 1)
  }

  places.sorted_by(place => spelling.key(place.name))
}

// The interviews from the chosen neighborhood, or all of them if none is from there.
pub fn narrowed_to(listings: [Listing], neighborhood: Str) -> List<Listing> {
  claim if listings.any(listing => listing.neighborhood == neighborhood) {
    result == listings.filter(listing => listing.neighborhood == neighborhood)
  } else {
    result == listings
  }

  local = listings.filter(listing => listing.neighborhood == neighborhood)
  if local.is_empty() { listings } else { local }
}
