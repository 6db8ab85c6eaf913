// What a change to one interview can do to a ranking. study_laws.stet builds on these.
import ./ranking { Listing, Standing, came_up, rank }
import ./recall { Mention, is_heard, is_volunteered, named_at, salience }

// They're the same interviews, except that `changed` may have `now` where `plain` has `was`.
pub spec fn differ_only_by(
  changed: [Listing],
  plain: [Listing],
  now: [Mention],
  was: [Mention],
) -> Bool {
  changed.size == plain.size and every at in 0..plain.size {
    changed[at].neighborhood == plain[at].neighborhood
      and (changed[at].mentions == plain[at].mentions
        or (changed[at].mentions == now and plain[at].mentions == was))
  }
}

pub spec fn scores_no_more(now: [Mention], was: [Mention]) -> Bool {
  every word: Text { salience(now, word) <= salience(was, word) }
}

pub spec fn counts_the_same(now: [Mention], was: [Mention]) -> Bool {
  every word: Text {
    is_heard(now, word) == is_heard(was, word)
      and named_at(now, word) == named_at(was, word)
      and salience(now, word) == salience(was, word)
  }
}

// No word has a higher score, and one that's new to the ranking has none.
pub spec fn ranks_no_higher(changed: [Standing], plain: [Standing]) -> Bool {
  every row in changed { is_no_higher(row, plain) }
}

pub spec fn is_no_higher(row: Standing, plain: [Standing]) -> Bool {
  match plain.first_where(it => it.word == row.word) {
    some(was) => row.points <= was.points and row.score() <= was.score()
    none => row.points == 0 and row.score() == 0.0
  }
}

pub proof fn no_row_rises(changed: [Listing], plain: [Listing], now: [Mention], was: [Mention]) {
  require differ_only_by(changed, plain, now, was) and scores_no_more(now, was)
  claim ranks_no_higher(rank(changed), rank(plain))

  prove every word: Text {
    changed.sum(it => salience(it.mentions, word)) <= plain.sum(it => salience(it.mentions, word))
      and (came_up(plain, word) or plain.sum(it => salience(it.mentions, word)) == 0)
  }

  points_decide(rank(changed), rank(plain), plain.size)
}

proof fn points_decide(changed: [Standing], plain: [Standing], asked: Size) {
  require every row in changed { row.asked == asked and row.points >= 0 }
  require every was in plain { was.asked == asked }
  require every row in changed { row.points == 0 or plain.any(was => was.word == row.word) }
  require every row in changed {
    every was in plain { was.word != row.word or row.points <= was.points }
  }

  claim ranks_no_higher(changed, plain)

  prove every row in changed { is_no_higher(row, plain) } by {
    rounding_keeps_the_order(
      row.points,
      plain.first_where(it => it.word == row.word)?.points else 0,
      asked,
    )
  }
}

proof fn rounding_keeps_the_order(fewer: Int, points: Int, asked: Size) {
  require 0 <= fewer <= points
  claim recall.average_score(fewer, asked) <= recall.average_score(points, asked)
  claim recall.average_score(0, asked) == 0.0
}

pub proof fn no_row_changes(changed: [Listing], plain: [Listing], now: [Mention], was: [Mention]) {
  require differ_only_by(changed, plain, now, was) and counts_the_same(now, was)
  claim rank(changed) == rank(plain)

  keeps_each_row(changed, plain, now, was)
  keeps_each_row(plain, changed, was, now)
  same_members_sorted(rank(changed), rank(plain), ranking.goes_above)
}

proof fn keeps_each_row(changed: [Listing], plain: [Listing], now: [Mention], was: [Mention]) {
  require differ_only_by(changed, plain, now, was) and counts_the_same(now, was)
  claim every row in rank(changed) { rank(plain).has(row) }

  prove every word: Text { has_same_totals(changed, plain, word) } by {
    totals_are_the_same(changed, plain, now, was, word)
  }
}

spec fn has_same_totals(a: [Listing], b: [Listing], word: Str) -> Bool {
  came_up(a, word) == came_up(b, word)
    and a.count(it => is_heard(it.mentions, word)) == b.count(it => is_heard(it.mentions, word))
    and a.count(it => is_volunteered(it.mentions, word))
      == b.count(it => is_volunteered(it.mentions, word))
    and a.count(it => named_at(it.mentions, word) == 1)
      == b.count(it => named_at(it.mentions, word) == 1)
    and a.sum(it => named_at(it.mentions, word)) == b.sum(it => named_at(it.mentions, word))
    and a.sum(it => salience(it.mentions, word)) == b.sum(it => salience(it.mentions, word))
}

proof fn totals_are_the_same(
  changed: [Listing],
  plain: [Listing],
  now: [Mention],
  was: [Mention],
  word: Str,
) {
  require differ_only_by(changed, plain, now, was) and counts_the_same(now, was)
  claim has_same_totals(changed, plain, word)

  if plain.size > 0 {
    totals_are_the_same(changed[..changed.size - 1], plain[..plain.size - 1], now, was, word)
  }
}

pub proof fn a_place_differs_no_more(
  changed: [Listing],
  plain: [Listing],
  now: [Mention],
  was: [Mention],
  name: Str,
) {
  require differ_only_by(changed, plain, now, was)
  claim differ_only_by(
    changed.filter(it => it.neighborhood == name),
    plain.filter(it => it.neighborhood == name),
    now,
    was,
  )

  if plain.size > 0 {
    a_place_differs_no_more(changed[..changed.size - 1], plain[..plain.size - 1], now, was, name)
  }
}

pub proof fn an_unnamed_word_has_nothing(listings: [Listing], word: Str) {
  claim if every listing in listings { not is_volunteered(listing.mentions, word) } {
    listings.sum(it => salience(it.mentions, word)) == 0
      and listings.count(it => is_volunteered(it.mentions, word)) == 0
      and listings.count(it => named_at(it.mentions, word) == 1) == 0
  }
}
