// Which words come to mind first.
import ../parts/analysis { Analysis, Part }
import ../rules/ranking
import ../state/viewed
import ../words/leaders { Leaders }
import ../words/ranking_table { RankingTable }
import ../words/word_sheet { WordSheet }

pub view WordsScreen() {
  <Analysis title="What comes to mind first?"><Ranking/></Analysis>
}

view Ranking() {
  var neighborhood = ""
  var opened: Text? = none

  live places = ranking.by_neighborhood(viewed.listings)
  live place = @places.first_where(place => place.name == @neighborhood)
  live listings = ranking.narrowed_to(viewed.listings, @neighborhood)
  live standings = ranking.rank(@listings)

  <select
    class="place-filter"
    aria-label="Neighborhood"
    value={@place?.name else ""}
    on.change={@neighborhood = value}
  >
    <option value="">"All neighborhoods"</option>
    for choice in @places {
      <option value={choice.name}>"{choice.name} ({choice.listings.size})"</option>
    }
  </select>
  <Leaders standings={@standings} listings={@listings} on.open={@opened = value}/>
  <Part
    title="Every word"
    hint="A score of 1 means that everyone said the word first. It falls as the word comes later or less often, and a prompt adds nothing. Pick a word to see its interviews, or to rename it."
  >
    <RankingTable standings={@standings} on.open={@opened = value}/>
  </Part>
  if @opened is some(word) {
    // Another tab may have renamed it meanwhile.
    <WordSheet word={viewed.merges.word_for(word)} listings={@listings} on.close={@opened = none}/>
  }
}
