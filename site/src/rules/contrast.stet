// Where two groups of interviews differ.
import ./ranking { Listing, Place, Standing }
import ./recall { salience }
import ./saturation { volunteers_of }

pub data Contrast { key word: Text, left: Standing, right: Standing }

// It's positive if the word comes to mind more readily on the left.
pub fn Contrast.gap(self) -> F64 { @left.score() - @right.score() }

// Whether chance alone would split those who named the word this unevenly less than 1 time in 20.
pub fn Contrast.is_clear(self) -> Bool { chance_of_split(@left, @right) < 0.05 - rounding }

// Whether a larger share named the word on the left, by a split that chance would give less than 1
// time in 100.
pub fn Contrast.is_firm(self) -> Bool {
  @left.named * @right.asked > @right.named * @left.asked
    and chance_of_split(@left, @right) < 0.01 - rounding
}

const rounding = 1e-9

// Each word that either side named, from the one that leans furthest left.
pub fn compare(left: [Listing], right: [Listing]) -> List<Contrast> {
  compare_words(ranking.vocabulary(left + right), left, right)
}

fn compare_words(words: [Text], left: [Listing], right: [Listing]) -> List<Contrast> {
  contrasts = words.map(word => Contrast {
    word,
    left: ranking.standing_of(left, word),
    right: ranking.standing_of(right, word),
  })

  contrasts.filter(it => it.left.named + it.right.named > 0).sorted_by(it => -it.gap())
}

// The words with the widest gaps, in the same order.
pub fn widest(contrasts: [Contrast], count: Size) -> List<Contrast> {
  contrasts.sorted_by(it => -it.gap().abs()).first_items(count).sorted_by(it => -it.gap())
}

pub fn elsewhere(listings: [Listing], neighborhood: Str) -> List<Listing> {
  // Each interview is on just one side when a place is compared with everywhere else.
  claim every listing in listings {
    result.has(listing) == (listing.neighborhood != neighborhood)
  }

  claim result.size + listings.count(it => it.neighborhood == neighborhood) == listings.size

  listings.filter(listing => listing.neighborhood != neighborhood)
}

pub const least_signature_gap = 0.1

// Up to three words that mark a place out, with the firm ones first. One volunteer's habit isn't a
// neighborhood's, here or in a place that scores the word higher.
pub fn signature(here: [Listing], others: [Listing]) -> List<Contrast> {
  claim every found in result { volunteers_of(here, found.word) >= 2 }
  claim every found in result {
    every other in others {
      is_ahead(here, others.filter(it => it.neighborhood == other.neighborhood), found.word)
    }
  }

  // Scoring a word everywhere else is the slow part, so it's done only for those that could pass.
  least = least_signature_gap - rounding
  strong = ranking.rank(here).filter(it => it.named >= 2 and it.score() >= least)
  contrasts = compare_words(strong.map(it => it.word), here, others)
  rivals = ranking.by_neighborhood(others)
  contrasts
    .filter(it => it.gap() >= least and leads(it.left, rivals))
    .sorted_by(it => not it.is_firm())
    .first_items(3)
    .list()
}

// The word scores higher here than there, or else fewer than two people named it there.
pub spec fn is_ahead(here: [Listing], there: [Listing], word: Str) -> Bool {
  volunteers_of(there, word) < 2
    or here.sum(it => salience(it.mentions, word)) * there.size
      > there.sum(it => salience(it.mentions, word)) * here.size
}

fn leads(here: Standing, rivals: [Place]) -> Bool {
  rivals.all(rival => {
    there = ranking.standing_of(rival.listings, here.word)
    there.named < 2 or outscores(here, there)
  })
}

// A very long list's points are rounded down, by less than one, which mustn't break a tie.
fn outscores(a: Standing, b: Standing) -> Bool {
  a.points * b.asked > (b.points + b.named) * a.asked
}

// Fisher's exact test, two-sided: the chance of a split that's no likelier than the one seen.
fn chance_of_split(left: Standing, right: Standing) -> F64 {
  named = left.named + right.named
  seen = chance_of_exactly(left.named, named, left.asked, right.asked)
  var total = 0.0
  for on_left in max(0, named - right.asked)..=min(named, left.asked) {
    chance = chance_of_exactly(on_left, named, left.asked, right.asked)
    if chance <= seen * (1.0 + rounding) { total += chance }
  }

  total
}

fn chance_of_exactly(on_left: Int, named: Int, left_size: Int, right_size: Int) -> F64 {
  ways = log_choose(left_size, on_left) + log_choose(right_size, named - on_left)
  (ways - log_choose(left_size + right_size, named)).exp()
}

// In a large study, the number of ways to choose would overflow, so this gives its logarithm.
fn log_choose(size: Int, chosen: Int) -> F64 {
  var total = 0.0
  for step in 0..chosen { total += (F64(size - step) / F64(step + 1)).ln() }
  total
}
