import ./helpers { said }

fn scored(list: Str, word: Str) -> Text {
  found = recall_of(said(list), word) else return "nothing"
  "{found.position}: {average_score(found.points, 1).to_fixed(2)}"
}

test "a list with no prompts or repeats has Smith's salience" {
  length = each(1..30)
  mentions = List.filled_by(length, at => Mention { word: "word {at}" })
  for at, mention in mentions {
    expect recall_of(mentions, mention.word)
      == Recall { position: at + 1, points: full_points * (length - at) / length }
  }
}

test "a word that wasn't said scores nothing" {
  expect scored("", "doh") == "nothing"
  expect scored("ganji", "doh") == "nothing"
}

test "a repeat takes no position and doesn't lengthen the list" {
  expect scored("doh doh ganji doh", "doh") == "1: 1.00"
  expect scored("doh doh ganji doh", "ganji") == "2: 0.50"
}

test "a prompted word scores nothing, even when it's said back" {
  expect scored("doh ganji?", "ganji") == "nothing"
  expect scored("doh ganji? ganji", "ganji") == "nothing"
}

test "prompting a word that was already said takes nothing from it" {
  expect scored("doh ganji doh?", "doh") == "1: 1.00"
}

test "later prompts don't make a word look early" {
  expect scored("doh ganji mullah? chapaa? chapaa", "ganji") == "2: 0.50"
}

test "a word that follows a prompt isn't first to mind" {
  expect scored("doh? ganji mullah", "ganji") == "2: 0.67"
}
