import ./helpers { listed }

fn verdict(lists: [Str]) -> Verdict { growth_of(listed(lists)).verdict() }

test "a word is new when a volunteer first thinks of it" {
  growth = growth_of(listed(["doh doh ganji? ganji", "soo?", "ganji doh mullah"]))
  expect growth.steps.map(step => step.new_words.join(" ")) == ["doh", "", "ganji mullah"]
  expect growth.steps.map(step => step.total) == [1, 1, 3]
  expect (growth.named_once, growth.named_twice) == (2, 1)

  // The next brings 2/3 of a word, and the one after that 4/6 as much.
  expect growth.expected_from(2).to_fixed(3) == "1.111"
}

test "the verdict follows the words that only one person named" {
  expect verdict(["a", "a", "a", "a", "a"]) == :too_early
  expect verdict(["a?", "", "", "", "", ""]) == :too_early
  expect verdict(["a", "b", "c", "d", "e", "f"]) == :growing
  expect verdict(["a b c", "a", "a", "a", "a", "a", "a", "a"]) == :slowing
  expect verdict(["a", "a", "a", "a", "a", "a b"]) == :level
}

test "it isn't level while new words have just arrived" {
  expect verdict(["a", "a", "a", "a", "b c", "b c"]) == :slowing
}

test "nothing is expected from no interviews" {
  expect growth_of([]).expected_from(10) == 0.0 and verdict([]) == :too_early
}
