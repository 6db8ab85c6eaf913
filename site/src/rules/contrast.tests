import ./helpers { listed }

fn chance(left: Int, left_size: Int, right: Int, right_size: Int) -> Text {
  chance_of_split(
    Standing { word: "doh", asked: left_size, named: left },
    Standing { word: "doh", asked: right_size, named: right },
  ).to_fixed(4)
}

test "Fisher's test gives the textbook answers" {
  expect chance(3, 4, 1, 4) == "0.4857"
  expect chance(4, 4, 0, 4) == "0.0286"
  expect chance(1, 10, 11, 14) == "0.0028"
  expect chance(0, 5, 0, 0) == "1.0000"
  expect chance(600, 1200, 600, 1200) == "1.0000"
}

test "a chance of exactly 1 in 20 isn't a clear difference" {
  expect not compare(listed(["doh", "doh", "doh"]), listed(["", "", ""]))[0].is_clear()
  expect compare(listed(["doh", "doh", "doh"]), listed(["", "", "", ""]))[0].is_clear()
}

test "groups of different sizes are compared by their averages, and prompts are left out" {
  contrasts = compare(listed(["doh ganji", "doh soo?"]), listed(["mullah doh"]))
  expect contrasts.map(it => "{it.word} {it.gap().to_fixed(2)}")
    == ["doh 0.50", "ganji 0.25", "mullah -1.00"]
  expect widest(contrasts, 2).map(it => it.word) == ["doh", "mullah"]
}

test "a signature word needs two volunteers, and has to be rarer elsewhere" {
  found = signature(listed(["munde doh ganji", "doh ganji munde?"]), listed(["doh"]))
  expect found.map(it => it.word) == ["ganji"]
}
