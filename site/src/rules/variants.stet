// Proposes words that may be one word spelled two ways. Only the researcher merges them.
import unicode
import ./merges { Merges }
import ./ranking { Listing }
import ./recall

pub table Likeness | reason: Str {
  same_sound       | "They sound the same."
  one_letter       | "They sound almost the same."
}

// `heard` counts the interviews that have the word, whether or not it was prompted.
pub data Candidate { word: Text, heard: Int }

// The `usual` spelling is the commoner one. `together` counts the interviews that have both.
// `alike` has the spelling of each that looks like the other, which may be one that was merged in.
pub data Proposal {
  usual: Candidate,
  other: Candidate,
  likeness: Likeness,
  alike: (Text, Text),
  together: Int,
}

// Short words that differ by a letter, such as soo and doo or mbao and thao, are mostly different.
const shortest_with_a_slip = 5

// Sheng is spelled by ear, in a mix of Swahili and English habits. Capitals stand for the sounds
// that take two letters, which keeps the later rules from splitting those.
const respellings = [
  (" ", ""), ("-", ""), ("'", ""),
  ("3", "three"), ("ee", "i"),
  ("ch", "C"), ("sh", "S"), ("th", "T"), ("ny", "N"), ("ph", "f"),
  ("c", "k"), ("q", "k"), ("x", "ks"), ("z", "s"), ("y", "i"),
]

// Roughly how a word is said. A doubled letter counts once, and an h or r at the end is silent.
fn sound_of(word: Str) -> List<Char> {
  var text: Text = word
  for (written, said) in respellings { text = text.replace(written, said) }
  var sound = List<Char>()
  for letter in text.chars { sound.push(letter) }
  sound.dedup()
  if sound.size > 1 and sound.last() is some('h' | 'r') { sound.pop() }
  sound
}

// Whether one letter was added, dropped or changed, or two neighbors were swapped.
fn is_one_slip(a: [Char], b: [Char]) -> Bool {
  if (a.size - b.size).abs() > 1 { return false }
  start = a.common_prefix(b).size
  end = a[start..].common_suffix(b[start..]).size
  (left, right) = (a[start..a.size - end], b[start..b.size - end])
  max(left.size, right.size) == 1 or (left.size == 2 and left == right.reversed())
}

fn likeness_of(a: [Char], b: [Char]) -> Likeness? {
  if a == b { return :same_sound }
  if max(a.size, b.size) >= shortest_with_a_slip and is_one_slip(a, b) { return :one_letter }
  none
}

fn digits_of(word: Str) -> List<Int> {
  var digits = List<Int>()
  for letter in word.chars {
    if unicode.digit_value(letter) is some(digit) { digits.push(digit) }
  }

  digits
}

data Spelled { text: Text, sound: List<Char>, digits: List<Int> }

// A digit that's doubled or changed makes another amount, where a letter would only be a slip.
fn are_different_amounts(a: Spelled, b: Spelled) -> Bool {
  not a.digits.is_empty() and not b.digits.is_empty() and a.digits != b.digits
}

// Each word's own spelling, and then any that have been merged into it.
fn spellings_of(words: [Candidate], merges: Merges) -> List<List<Spelled>> {
  merged = merges.links.group_by(link => merges.word_for(link.variant))
  words.map(candidate => {
    var texts: List<Text> = [candidate.word]
    for link in merged.get(candidate.word) else [] { texts.push(link.variant) }
    texts.map(text => Spelled { text, sound: sound_of(text), digits: digits_of(text) })
  })
}

// The first of the pairs that are most alike.
fn closest(left: [Spelled], right: [Spelled]) -> (Likeness, (Text, Text))? {
  var found: (Likeness, (Text, Text))? = none
  for a in left {
    for b in right {
      likeness = likeness_of(a.sound, b.sound) else continue
      if are_different_amounts(a, b) { continue }
      if likeness == :same_sound { return (likeness, (a.text, b.text)) }
      if found is none { found = (likeness, (a.text, b.text)) }
    }
  }

  found
}

// The commonest come first.
pub fn candidates(listings: [Listing]) -> List<Candidate> {
  var counts = Map<Text, Int>()
  for listing in listings {
    for word in Set.of(listing.mentions.map(mention => mention.word)) { counts.increment(word) }
  }

  counts.map((word, heard) => Candidate { word, heard }).sorted_by(candidate => -candidate.heard)
}

// The likeliest come first.
pub fn propose(listings: [Listing], merges: Merges) -> List<Proposal> {
  words = candidates(listings)
  spellings = spellings_of(words, merges)
  var proposals = List<Proposal>()
  for first, usual in words {
    for second in first + 1..words.size {
      (likeness, alike) = closest(spellings[first], spellings[second]) else continue
      other = words[second]
      together = listings.count(
        it => recall.has_word(it.mentions, usual.word) and recall.has_word(it.mentions, other.word)
      )
      proposals.push(Proposal { usual, other, likeness, alike, together })
    }
  }

  proposals.sorted_by(proposal => (Int(proposal.likeness), proposal.together))
}
