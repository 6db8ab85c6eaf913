import ./helpers { listed }

fn likeness(a: Str, b: Str) -> Likeness? { likeness_of(sound_of(a), sound_of(b)) }

test "spellings by ear sound the same" {
  (a, b) = each(
    ("doh", "doo"),
    ("mullah", "mula"),
    ("cheddar", "cheda"),
    ("ma3", "mathri"),
    ("ng'anya", "nganya"),
    ("boyz", "bois"),
    ("mtu wangu", "mtu-wangu"),
  )
  expect likeness(a, b) == :same_sound
}

test "a slip of one letter is noticed in a longer word" {
  (a, b) = each(("arif", "arifu"), ("beshte", "beste"), ("ganji", "gnaji"), ("morio", "molio"))
  expect likeness(a, b) == :one_letter
}

test "different words aren't proposed" {
  (a, b) =
    each(("soo", "doo"), ("mbao", "thao"), ("nganya", "manyanga"), ("ganji", "gonja"), ("h", "r"))
  expect likeness(a, b) is none
}

test "the order of two words doesn't matter" (a: Text, b: Text) {
  expect likeness(a, b) == likeness(b, a)
}

test "a proposal leads with the commoner spelling, and counts who said both" {
  proposals =
    propose(listed(["arif arifu mula mula mula", "arifu mullah", "arifu mullah?"]), Merges())
  expect proposals.map(
    it => "{it.usual.word} {it.usual.heard}, {it.other.word} {it.other.heard}, both {it.together}"
  ) == ["mullah 2, mula 1, both 0", "arifu 3, arif 1, both 1"]
}

// Each amount, and its digits. The last two are in Arabic's.
const amounts = [
  ("", ""), ("three", ""), ("3", "3"), ("33", "33"), ("05", "05"), ("50", "50"), ("5-0", "50"),
  ("20", "20"), ("500", "500"), ("٥٠", "50"), ("٥٠٠", "500"),
]

test "two spellings that sound alike are proposed, unless both have digits and those differ" {
  ending = each("bob", "-bobo")
  is_merged = each(false, true)
  for (a, a_digits) in amounts {
    for (b, b_digits) in amounts {
      if a == b { continue }
      (first, second) = ("{a}{ending}", "{b}{ending}")
      var merges = Merges()
      if is_merged { expect merges.merge(first, "chwani") }
      proposals = propose(listed([if is_merged { "chwani" } else { first }, second]), merges)
      may_match = a_digits.is_empty() or b_digits.is_empty() or a_digits == b_digits
      expect proposals.size == Int(may_match and likeness(first, second) is not none)
    }
  }
}
