// The words known after each interview, with a bar for what each one added. The drawing is in
// interviews and words, stretched to fit, and its labels are HTML so that they keep their size.
import ../rules/saturation { Growth, Step }

pub const interviews_ahead = 10

pub view Curve(growth: Growth) {
  done = growth.steps.size
  ahead = if growth.verdict() == :too_early { 0 } else { interviews_ahead }
  width = max(1, done + ahead)
  highest = growth.total() + growth.expected_from(ahead).ceil().to_int_clamped(0, 1_000_000)
  height = (highest / tick_gap(highest) + 1) * tick_gap(highest)

  <figure class="card">
    <figcaption class="row">
      <span class="legend known">"Words so far"</span>
      <span class="legend added">"New in each interview"</span>
      if ahead > 0 { <span class="legend forecast">"Estimate"</span> }
    </figcaption>
    <div class="plot">
      for words in 0..=height by tick_gap(highest) {
        <div class="level" style.bottom="{percent(words, height)}%"><span>"{words}"</span></div>
      }
      for interviews in 0..=width by tick_gap(width) {
        <span class="tick" style.left="{percent(interviews, width)}%">"{interviews}"</span>
      }
      <svg
        viewBox="0 0 {width} {height}"
        preserveAspectRatio="none"
        role="img"
        aria-label="The words so far rise to {growth.total()} by interview {done}."
      >
        <polygon class="area" points="{known_points(growth)} {done},0"/>
        for at, step in growth.steps {
          <rect class="added" x="{F64(at) + 0.2}" width="0.6" height="{step.new_words.size}"/>
        }
        <polyline class="known" points={known_points(growth)}/>
        if ahead > 0 {
          <polyline class="forecast" points={forecast_points(growth)}/>
        }
      </svg>
      <div class="tips" style.width="{percent(done, width)}%">
        for step in growth.steps { <span data-tip={tip(step)}></span> }
      </div>
    </div>
    <small class="axis">"Interviews on this topic, by date, and by number within a day"</small>
  </figure>
}

fn percent(part: Int, whole: Int) -> F64 { 100.0 * F64(part) / F64(whole) }

// The smallest round gap that gives no more than about six ticks.
fn tick_gap(highest: Int) -> Int {
  [1, 2, 5].first_where(gap => highest <= 6 * gap) else (10 * tick_gap(highest / 10))
}

expect [0, 6, 7, 30, 42, 130, 1000].map(tick_gap) == [1, 1, 2, 5, 10, 50, 200]

fn known_points(growth: Growth) -> Text {
  var points = "0,0"
  for at, step in growth.steps { points.add(" {at + 1},{step.total}") }
  points
}

fn forecast_points(growth: Growth) -> Text {
  points = List.filled_by(interviews_ahead + 1, more => {
    words = F64(growth.total()) + growth.expected_from(more)
    "{growth.steps.size + more},{words.to_fixed(2)}"
  })

  points.join(" ")
}

fn tip(step: Step) -> Text {
  added = if step.new_words.is_empty() { "nothing new" } else { step.new_words.join(", ") }
  "{step.neighborhood}: {added}"
}
