// Two neighborhoods' scores, as bars that grow apart from the word between them.
import ../parts/analysis { Part }
import ../rules/contrast { Contrast }
import ../rules/ranking { Place, Standing }
import ../state/viewed

const rows_shown = 10

pub view SideBySide(places: [Place]) {
  var left_name = ""
  var right_name = places.get(1)?.name else ""

  left = places.get(places.find_where(place => place.name == @left_name) else 0) else return
  others = places.filter(place => place.name != left.name)
  right: read Place? = others.first_where(place => place.name == @right_name)

  <Part
    title="Side by side"
    hint="The widest gaps in score. A ★ marks a difference in how many named the word that chance would give less than 1 time in 20. Among many words, a few will get one by luck."
  >
    <div class="card stack">
      <div class="sides">
        <select class="left" aria-label="Compare" value={left.name} on.change={@left_name = value}>
          for place in places { <option value={place.name}>{place.name}</option> }
        </select>
        <span class="muted">"against"</span>
        <select
          class="right"
          aria-label="Against"
          value={right?.name else ""}
          on.change={@right_name = value}
        >
          for place in others { <option value={place.name}>{place.name}</option> }
          <option value="">"Everywhere else"</option>
        </select>
      </div>
      <Gaps
        contrasts={contrast.compare(
          left.listings,
          right?.listings else contrast.elsewhere(viewed.listings, left.name),
        )}
      />
    </div>
  </Part>
}

view Gaps(contrasts: [Contrast]) {
  <div class="sides overlap muted">
    <span>"{contrasts.count(it => it.right.named == 0)} only here"</span>
    <span>
      "{contrasts.count(it => it.left.named > 0 and it.right.named > 0).with_noun("word", "words")} shared"
    </span>
    <span>"{contrasts.count(it => it.left.named == 0)} only here"</span>
  </div>
  <div>
    for found in contrast.widest(contrasts, rows_shown) {
      <div class="sides gap">
        <div class="wing left" class.behind={found.gap() < 0.0}><Bar standing={found.left}/></div>
        <span class="word">
          {found.word}
          if found.is_clear() {
            <span class="star" role="img" aria-label="unlikely to be chance">" ★"</span>
          }
        </span>
        <div class="wing right" class.behind={found.gap() > 0.0}><Bar standing={found.right}/></div>
      </div>
    }
  </div>
}

view Bar(standing: Standing) {
  <span class="bar" style.width="{(100.0 * standing.score()).round()}%"></span>
  <span class="figure">
    {standing.score().to_fixed(2)}
    <small class="muted wide-only">" ({standing.named} of {standing.asked})"</small>
  </span>
}
