// Where words are tapped or typed as they're spoken.
import icons { Icon }
import widgets/combobox
import ../rules/familiar
import ../rules/interview { Interview, Line }
import ../rules/spelling
import ../state/edits
import ../state/notebook
import ./spoken_list { remark }

pub view WordEntry(open: Interview, edit typed: Text) {
  live is_prompting = notebook.current.is_prompting
  live merges = notebook.current.merges_for(open.details.topic)
  live counts = familiar.spelling_counts(notebook.current.interviews_about(open.details.topic))
  live lines = open.lines(@merges)

  fn add_typed(text: Str) {
    (word, had_question_mark) = spelling.without_question_marks(text)
    if not edits.add_word(word, had_question_mark) { return }
    @typed = ""
    Window.focus("word")
  }

  <div class="entry stack" class.prompting={@is_prompting}>
    <div class="row">
      <SpeakerSwitch is_prompting={@is_prompting}/>
      <small class="muted">
        if @is_prompting {
          "Words are marked as prompted until you switch back."
        } else {
          "Or end a typed word with ? if you suggested it."
        }
      </small>
    </div>
    <LatestEntry lines={@lines}/>
    <form class="typing" on.submit={add_typed(copy @typed)}>
      <combobox.Combobox
        id="word"
        aria-label="Word"
        placeholder="Type a word, then Enter"
        no_options=""
        autocapitalize="none"
        autocorrect="off"
        spellcheck="false"
        enterkeyhint="enter"
        text={@typed}
        options={familiar.completions(@typed, @counts)}
        on.input={@typed = value}
        on.pick={add_typed(value)}
      >
        view row(known) { <span class="word">{known}</span> }
      </combobox.Combobox>
      <button disabled={@typed.is_blank()}>"Add"</button>
    </form>
    <div class="tiles" role="group" aria-label="Familiar words">
      for word in familiar.tiles(open.details.topic, @counts, @merges) {
        <Tile
          word={word}
          earliest={@lines.first_where(line => line.word == word)}
          on.tap={edits.add_word(word)}
        />
      }
    </div>
  </div>
}

// Moves the focus to the word box as a character's key goes down, so that the browser types it
// there. Space is left to the buttons. "Dead" begins an accent, and Ctrl with Alt is AltGr.
pub fn catch_typing(key: KeyEvent) {
  is_character = (key.key.char_count() == 1 and key.key != " ") or key.key == "Dead"
  is_shortcut = key.meta or (key.ctrl and not key.alt)
  if is_character and not is_shortcut and not key.in_text_field { Window.focus("word") }
}

// On a phone, the list is out of sight below the tiles. The latest entry has the highest id,
// wherever it has been moved.
view LatestEntry(lines: [Line]) {
  <p class="latest" role="status">
    if lines.max_by(line => line.entry.id) is some(line) {
      <span class="muted">"Latest:"</span>
      <span class="word">{line.entry.spelling}</span>
      <small class="muted">{remark(line)}</small>
    } else {
      <span class="muted">"No words yet."</span>
    }
  </p>
}

view SpeakerSwitch(is_prompting: Bool) {
  <div class="segmented" role="group" aria-label="Who is naming the words">
    <button aria-pressed={not is_prompting} on.click={edits.set_prompting(false)}>
      <Icon name={icons.speech}/>"They said it"
    </button>
    <button aria-pressed={is_prompting} on.click={edits.set_prompting(true)}>
      <Icon name={icons.lightbulb}/>"I suggested it"
    </button>
  </div>
}

// A double tap is a slip of the finger, and not a word said twice.
view Tile(word: Str, earliest: Line?, on.tap) {
  <button
    class="tile plain"
    aria-label="Add {word}"
    class.heard={earliest is not none}
    class.prompted={earliest?.entry.is_prompted else false}
    on.click={if event.click_count <= 1 { on.tap() }}
  >
    <span class="word">{word}</span>
    if earliest is some(line) { <span class="order">"{line.position}"</span> }
  </button>
}
