// The top words as speech bubbles, and a chart of how early each one comes.
import ../parts/analysis { Part }
import ../rules/ranking { Listing, Standing }

const positions: List<Text> = ["1st", "2nd", "3rd", "4th", "5th", "later"]

data Spread { key word: Text, counts: List<Int> }

pub view Leaders(standings: [Standing], listings: [Listing], on.open: Text) {
  live leaders = standings.filter(standing => standing.named > 0).first_items(8).list()

  if not @leaders.is_empty() {
    <div class="leaders">
      <div class="bubbles">
        for leader in @leaders.first_items(3) {
          <Bubble standing={leader} on.open={on.open(leader.word)}/>
        }
      </div>
      <Part
        title="How early each word comes"
        hint="A circle counts the volunteers who named the word at that position."
      >
        <PositionChart spreads={@leaders.map(leader => spread_of(listings, leader.word))}/>
      </Part>
    </div>
  }
}

fn spread_of(listings: [Listing], word: Str) -> Spread {
  Spread { word, counts: ranking.position_counts(listings, word, positions.size) }
}

view Bubble(standing: Standing, on.open) {
  <button class="bubble plain" on.click={on.open()}>
    <span class="word">{standing.word}</span>
    <span class="figures">
      "Score {standing.score().to_fixed(2)} · named by {standing.named} of {standing.asked}"
    </span>
  </button>
}

view PositionChart(spreads: [Spread]) {
  live largest = spreads.flat_map(spread => spread.counts).max() else 1

  <div class="positions">
    <div class="heads" aria-hidden="true">
      <span></span>
      for position in positions { <span>{position}</span> }
    </div>
    for spread in spreads {
      <div class="spread" role="img" aria-label={described(spread)}>
        <span class="word">{spread.word}</span>
        for at, count in spread.counts key at {
          // It's a circle's area that follows its count.
          width = 2.4 * (F64(count) / F64(@largest)).sqrt()
          <span class="cell">
            if count > 0 {
              <span class="circle" style.width="{width}rem"></span> <span>"{count}"</span>
            }
          </span>
        }
      </div>
    }
  </div>
}

fn described(spread: Spread) -> Text {
  parts = List.filled_by(positions.size, at => "{spread.counts[at]} {positions[at]}")
  "{spread.word}: {parts.join(", ")}"
}
