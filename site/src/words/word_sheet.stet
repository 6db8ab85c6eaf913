// The evidence behind one word's score, and the box to rename it in.
import icons { Icon }
import widgets/dialog
import ../parts/score_bar { ScoreBar }
import ../rules/familiar
import ../rules/ranking { Listing }
import ../rules/recall
import ../state/notebook
import ../state/viewed
import ./rename_form { RenameForm }

pub view WordSheet(word: Str, listings: [Listing], on.close) {
  live standing = ranking.standing_of(listings, word)
  live spellings = familiar.spelling_counts(viewed.interviews)
    .keys()
    .filter(key => viewed.merges.word_for(key) == word)
    .sorted()

  <dialog.Sheet side={:right} aria-label="About {word}" on.close={on.close()}>
    <div class="stack">
      <div class="row">
        <h2 class="word headword">{word}</h2>
        <button class="ghost icon end" aria-label="Close" on.click={on.close()}>
          <Icon name={icons.x}/>
        </button>
      </div>
      if @spellings.any(it => it != word) {
        <p class="muted">"Written as {@spellings.join(", ")}"</p>
      }
      <RenameForm key={word} word={word} on.done={on.close()}/>
      <ScoreBar score={@standing.score()}/>
      <p>
        "That’s the average over {listings.size.with_noun("interview", "interviews")}. Any that aren’t listed here gave it nothing."
      </p>
      <ul class="list">
        for listing in listings if recall.has_word(listing.mentions, word) {
          <Evidence word={word} listing={listing}/>
        }
      </ul>
    </div>
  </dialog.Sheet>
}

view Evidence(word: Str, listing: Listing) {
  interview = notebook.current.find(listing.number) else return

  <li>
    <div>
      <small>"Interview {listing.number} · {listing.neighborhood}"</small>
      <div class="transcript">
        for at, line in interview.lines(viewed.merges) key line.entry.id {
          if at > 0 { ", " }
          if line.word == word and not line.is_repeat {
            <mark>{line.entry.written()}</mark>
          } else {
            {line.entry.written()}
          }
        }
      </div>
    </div>
    <span class="earned">
      match recall.recall_of(listing.mentions, word) {
        some(found) => "{recall.average_score(found.points, 1).to_fixed(2)}"
        none => <span class="badge warning">"prompted"</span>
      }
    </span>
  </li>
}
