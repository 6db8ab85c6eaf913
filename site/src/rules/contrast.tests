import ./helpers { listed }

fn chance(left: Int, left_size: Int, right: Int, right_size: Int) -> Text {
  chance_of_split(
    Standing { word: "doh", asked: left_size, named: left },
    Standing { word: "doh", asked: right_size, named: right },
  ).to_fixed(4)
}

test "Fisher's test gives the textbook answers" {
  expect chance(3, 4, 1, 4) == "0.4857"
  expect chance(4, 4, 0, 4) == "0.0286"
  expect chance(1, 10, 11, 14) == "0.0028"
  expect chance(0, 5, 0, 0) == "1.0000"
  expect chance(600, 1200, 600, 1200) == "1.0000"
}

test "a chance of exactly 1 in 20 isn't a clear difference" {
  expect not compare(listed(["doh", "doh", "doh"]), listed(["", "", ""]))[0].is_clear()
  expect compare(listed(["doh", "doh", "doh"]), listed(["", "", "", ""]))[0].is_clear()
}

test "groups of different sizes are compared by their averages, and prompts are left out" {
  contrasts = compare(listed(["doh ganji", "doh soo?"]), listed(["mullah doh"]))
  expect contrasts.map(it => "{it.word} {it.gap().to_fixed(2)}")
    == ["doh 0.50", "ganji 0.25", "mullah -1.00"]
  expect widest(contrasts, 2).map(it => it.word) == ["doh", "mullah"]
}

test "a signature word needs two volunteers, and has to be rarer elsewhere" {
  found = signature(listed(["munde doh ganji", "doh ganji munde?"]), listed(["doh"]))
  expect found.map(it => it.word) == ["ganji"]
}

// A list of 23 in which doh has this many words before it. The others are never named twice.
fn long_list(before: Int, tag: Str) -> Text {
  List.filled_by(23, at => if at == before { "doh" } else { "{tag}{at}" }).join(" ")
}

test "a word that two places score alike marks neither, even if one's points were rounded" {
  kibera = listed(["doh", "doh", ""])
  dandora = listed(["doh", long_list(1, "a"), long_list(22, "b")], "Dandora")
  ngara = listed(["", "", "", ""], "Ngara")
  expect signature(kibera, ngara).size == 1 and signature(dandora, ngara).size == 1
  expect signature(kibera, dandora + ngara).is_empty()
  expect signature(dandora, kibera + ngara).is_empty()
}

test "a word isn't firm if the clear split is against it" {
  late = List.filled(12, "a b c d e f g h i doh")
  found =
    signature(listed(["doh", "doh", "doh", "doh", "", "", "", "", "", ""]), listed(late, "Ngara"))
  expect found.map(it => (it.word, it.is_clear(), it.is_firm())) == [("doh", true, false)]
}

test "a chance of exactly 1 in 100 isn't firm" {
  expect not compare(listed(["doh", "doh"]), listed(["doh"] + List.filled(22, "")))[0].is_firm()
  expect compare(listed(["doh", "doh"]), listed(["doh"] + List.filled(23, "")))[0].is_firm()
}
