// Whether it's worth doing more interviews, and where.
import ../growth/curve { Curve, interviews_ahead }
import ../parts/analysis { Analysis, Part }
import ../rules/ranking { Listing }
import ../rules/saturation { Growth, Step, Verdict, recent_interviews }
import ../state/viewed

table tone(verdict: Verdict) -> Literal {
  :too_early => "muted"
  :growing   => "danger"
  :slowing   => "warning"
  :level     => "success"
}

pub view GrowthScreen() {
  live listings = saturation.by_date(viewed.listings)
  live growth = saturation.growth_of(@listings)

  <Analysis title="Are new words still coming?">
    <div class="overview">
      <Summary growth={@growth}/>
      <Curve growth={@growth}/>
    </div>
    <div class="columns">
      <Part
        title="Where to go next"
        hint="The neighborhoods with the most still to hear come first. A word counts as new if it’s new there."
      >
        <Prospects listings={@listings}/>
      </Part>
      <Part
        title="Latest arrivals"
        hint="The last interviews to bring a word that nobody had named."
      >
        <Arrivals growth={@growth}/>
      </Part>
    </div>
  </Analysis>
}

view Summary(growth: Growth) {
  <div class="summary">
    <h2>{growth.verdict().label}</h2>
    <p>{growth.verdict().advice}</p>
    <dl>
      <div><dt>"Words named so far"</dt><dd>"{growth.total()}"</dd></div>
      <div><dt>"By one person only"</dt><dd>"{growth.named_once}"</dd></div>
      <div>
        <dt>"New in the last {min(recent_interviews, growth.steps.size)}"</dt>
        <dd>"{growth.recently_new()}"</dd>
      </div>
      if growth.verdict() != :too_early {
        <div>
          <dt>"Likely from {interviews_ahead} more"</dt>
          <dd>"≈ {growth.expected_from(interviews_ahead).to_fixed(0)}"</dd>
        </div>
      }
    </dl>
  </div>
}

view Prospects(listings: [Listing]) {
  live prospects = ranking.by_neighborhood(listings)
    .map(place => (copy place.name, saturation.growth_of(place.listings)))
    .sorted_by(((_, growth)) => -growth.expected_from(1))

  <ul class="list prospects">
    for (name, growth) in @prospects key name {
      <li>
        <div>
          <strong>{name}</strong>
          <small>
            "{growth.total().with_noun("word", "words")} from {growth.steps.size.with_noun("interview", "interviews")}, and about {growth.expected_from(1).to_fixed(1)} new in the next"
          </small>
        </div>
        <span class="badge {tone(growth.verdict())}">{growth.verdict().label}</span>
      </li>
    }
  </ul>
}

const latest_shown = 4

view Arrivals(growth: Growth) {
  live steps = growth.steps.filter(step => not step.new_words.is_empty()).reversed()

  <ul class="list arrivals">
    if @steps.is_empty() { <li class="muted">"Nobody has named a word yet."</li> }
    for step in @steps.first_items(latest_shown) { <Arrival step={step}/> }
  </ul>
  if @steps.size > latest_shown {
    <details>
      <summary>"Earlier arrivals"</summary>
      <ul class="list arrivals">
        for step in @steps[latest_shown..] { <Arrival step={step}/> }
      </ul>
    </details>
  }
}

view Arrival(step: Step) {
  <li>
    <div>
      <span class="word">{step.new_words.join(", ")}</span>
      <small>"Interview {step.number} · {step.neighborhood}"</small>
    </div>
  </li>
}
