// `score` is from 0 to 1.
pub view ScoreBar(score: F64) {
  <span class="score-bar">
    <span class="score">{score.to_fixed(2)}</span>
    <span class="track"><span class="fill" style.width="{(100.0 * score).round()}%"></span></span>
  </span>
}
