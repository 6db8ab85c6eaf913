// Where neighborhoods differ.
import ../parts/analysis { Analysis, Part }
import ../places/score_grid { ScoreGrid }
import ../places/side_by_side { SideBySide }
import ../rules/contrast
import ../rules/ranking { Place }
import ../state/viewed

pub view PlacesScreen() {
  live places = ranking.by_neighborhood(viewed.listings)

  <Analysis title="Where do neighborhoods differ?">
    if @places is [only] {
      <p class="empty">
        "So far there’s only {only.name}. Interview someone from another neighborhood to compare."
      </p>
    } else {
      <Part
        title="Signature words"
        hint="Words that come to mind more readily in one neighborhood than elsewhere."
      >
        <details>
          <summary>"The full rule"</summary>
          <p class="muted">
            "Named by two or more people here, scoring at least {contrast.least_signature_gap} more than all other places together, and higher than in each other neighborhood where two or more named it. A word is firm if a larger share named it here than in all other places together, and the exact test behind the stars gives that split a chance below 1%. The rest could be chance. Three at most are shown: firm ones first, and within each kind the widest gap first."
          </p>
        </details>
        <div class="signatures">
          for place in @places { <Signature place={place}/> }
        </div>
      </Part>
      <SideBySide places={@places}/>
      <Part title="Every word, everywhere" hint="Each word’s score in each neighborhood.">
        <ScoreGrid places={@places}/>
      </Part>
    }
  </Analysis>
}

view Signature(place: Place) {
  live words = contrast.signature(place.listings, contrast.elsewhere(viewed.listings, place.name))

  <div class="signature card">
    <div class="route-board">
      <h3>{place.name}</h3>
      <small>{place.listings.size.with_noun("interview", "interviews")}</small>
    </div>
    for found in @words {
      <div class="marker">
        <span class="word">{found.word}</span>
        <small class="muted">
          "{found.left.named} of {found.left.asked} here, {found.right.named} of {found.right.asked} elsewhere"
        </small>
        if not found.is_firm() { <span class="badge">"Could be chance"</span> }
      </div>
    }
    if @words.is_empty() { <div class="marker muted">"No word stands out yet."</div> }
  </div>
}
