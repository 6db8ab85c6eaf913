// Where two groups of interviews differ.
import ./ranking { Listing, Standing }

pub data Contrast { key word: Text, left: Standing, right: Standing }

// It's positive if the word comes to mind more readily on the left.
pub fn Contrast.gap(self) -> F64 { @left.score() - @right.score() }

// Whether chance alone would split those who named the word this unevenly less than 1 time in 20.
pub fn Contrast.is_clear(self) -> Bool { chance_of_split(@left, @right) < 0.05 - rounding }

const rounding = 1e-9

// Each word that either side named, from the one that leans furthest left.
pub fn compare(left: [Listing], right: [Listing]) -> List<Contrast> {
  compare_words(ranking.vocabulary(left + right), left, right)
}

fn compare_words(words: [Text], left: [Listing], right: [Listing]) -> List<Contrast> {
  contrasts = words.map(word => Contrast {
    word,
    left: ranking.standing_of(left, word),
    right: ranking.standing_of(right, word),
  })

  contrasts.filter(it => it.left.named + it.right.named > 0).sorted_by(it => -it.gap())
}

// The words with the widest gaps, in the same order.
pub fn widest(contrasts: [Contrast], count: Size) -> List<Contrast> {
  contrasts.sorted_by(it => -it.gap().abs()).first_items(count).sorted_by(it => -it.gap())
}

pub fn elsewhere(listings: [Listing], neighborhood: Str) -> List<Listing> {
  // Each interview is on just one side when a place is compared with everywhere else.
  claim every listing in listings {
    result.has(listing) == (listing.neighborhood != neighborhood)
  }

  claim result.size + listings.count(it => it.neighborhood == neighborhood) == listings.size

  listings.filter(listing => listing.neighborhood != neighborhood)
}

pub const least_signature_gap = 0.1

// Up to three words that mark a place out. One volunteer's habit isn't a neighborhood's.
pub fn signature(here: [Listing], others: [Listing]) -> List<Contrast> {
  // Scoring a word everywhere else is the slow part, so it's done only for those that could pass.
  least = least_signature_gap - rounding
  strong = ranking.rank(here).filter(it => it.named >= 2 and it.score() >= least)
  contrasts = compare_words(strong.map(it => it.word), here, others)
  contrasts.filter(it => it.gap() >= least).first_items(3).list()
}

// No word is a signature word of two neighborhoods. This makes the Places screen's calls for two of
// them, since a claim can't. The page never runs it.
pub fn signatures_of_two(listings: [Listing], a: Size, b: Size) -> (List<Contrast>, List<Contrast>) {
  claim every one in result.0 {
    every other in result.1 { one.word != other.word }
  }

  places = ranking.by_neighborhood(listings)
  if a == b or max(a, b) >= places.size { return ([], []) }
  (
    signature(places[a].listings, elsewhere(listings, places[a].name)),
    signature(places[b].listings, elsewhere(listings, places[b].name)),
  )
}

// Fisher's exact test, two-sided: the chance of a split that's no likelier than the one seen.
fn chance_of_split(left: Standing, right: Standing) -> F64 {
  named = left.named + right.named
  seen = chance_of_exactly(left.named, named, left.asked, right.asked)
  var total = 0.0
  for on_left in max(0, named - right.asked)..=min(named, left.asked) {
    chance = chance_of_exactly(on_left, named, left.asked, right.asked)
    if chance <= seen * (1.0 + rounding) { total += chance }
  }

  total
}

fn chance_of_exactly(on_left: Int, named: Int, left_size: Int, right_size: Int) -> F64 {
  ways = log_choose(left_size, on_left) + log_choose(right_size, named - on_left)
  (ways - log_choose(left_size + right_size, named)).exp()
}

// In a large study, the number of ways to choose would overflow, so this gives its logarithm.
fn log_choose(size: Int, chosen: Int) -> F64 {
  var total = 0.0
  for step in 0..chosen { total += (F64(size - step) / F64(step + 1)).ln() }
  total
}
