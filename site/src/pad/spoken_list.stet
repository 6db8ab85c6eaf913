// The open interview's words in the order spoken, and how each one counts.
import icons { Icon }
import extra/sortable { Sortable }
import ../rules/interview { Interview, Line }
import ../state/edits
import ../state/notebook

pub view SpokenList(open: Interview) {
  live lines = open.lines(notebook.current.merges_for(open.details.topic))
  live named = @lines.count(line => not line.is_repeat and not line.entry.is_prompted)
  live prompted = @lines.count(line => not line.is_repeat and line.entry.is_prompted)

  <div class="row">
    <h2>"In the order spoken"</h2>
    <span class="tally muted end" role="status">"{@named} named, {@prompted} prompted"</span>
  </div>
  if @lines.is_empty() {
    <p class="empty">"The first word that comes to mind goes here."</p>
  } else {
    <Sortable
      items={@lines}
      id={line => line.entry.id}
      name={line => line.entry.spelling}
      label="Words in the order spoken"
      on.move={edits.move_word(value)}
    >
      view row(line) { <SpokenWord line={line}/> }
    </Sortable>
  }
}

view SpokenWord(line: Line) {
  live entry = line.entry

  <div class="spoken" class.prompted={@entry.is_prompted} class.repeat={line.is_repeat}>
    <span class="position">
      if line.is_repeat { "–" } else { "{line.position}" }
    </span>
    <span class="said">
      <span class="word">{@entry.spelling}</span>
      <small>{remark(line)}</small>
    </span>
    <button
      class="ghost icon"
      aria-label="I suggested {@entry.spelling}"
      data-tip="I suggested this"
      aria-pressed={@entry.is_prompted}
      on.click={edits.toggle_prompted(line.entry)}
    >
      <Icon name={icons.lightbulb}/>
    </button>
    <button
      class="ghost icon"
      aria-label="Remove {@entry.spelling}"
      on.click={edits.remove_word(line.entry)}
    >
      <Icon name={icons.x}/>
    </button>
  </div>
}

pub fn remark(line: Line) -> Text {
  if line.is_repeat { return "repeats no. {line.position}" }
  if line.entry.is_prompted { return "prompted, no score" }
  if line.is_merged() { "counts as {line.word}" } else { "" }
}
