// What a backup would add to the study, and the choices about it.
import locale
import widgets/dialog
import widgets/toasts
import ../notebook
import ../rules/addition { Difference, Preview }
import ../rules/interview { Interview, Origin }
import ../rules/study { Study }

pub view AddDialog(backup: Study, on.close) {
  var seen = notebook.current
  var ticked = Set<Origin>()

  live preview = addition.preview(@seen, backup)

  fn confirm() {
    if notebook.add_backup(@seen, backup, @ticked) {
      report(@seen)
      on.close()
    } else {
      // Another tab has changed the study, so the preview starts again.
      @seen = notebook.latest()
      @ticked = Set()
    }
  }

  fn tick(origin: Origin, is_ticked: Bool) {
    if is_ticked { @ticked.add(origin) } else { _ = @ticked.swap_remove(origin) }
  }

  <dialog.Dialog aria-label="Add this backup?" class="adding" on.close={on.close()}>
    <h2>"Add this backup?"</h2>
    <Counts preview={@preview}/>
    if not @preview.different.is_empty() {
      <div class="different stack">
        <hgroup><h3>"Different"</h3><p>"Yours stays unless you tick theirs."</p></hgroup>
        for difference in @preview.different key difference.mine.number {
          origin = difference.theirs.origin()
          <Versions
            difference={difference}
            is_ticked={@ticked.has(origin)}
            on.tick={tick(origin, value)}
          />
        }
      </div>
    }
    if not @preview.deleted_here.is_empty() {
      <div class="deleted stack">
        <hgroup><h3>"Deleted here"</h3><p>"Each stays out unless you tick it."</p></hgroup>
        for theirs in @preview.deleted_here key theirs.number {
          <div class="choice stack">
            <Version title="Their interview {theirs.number}" interview={theirs}/>
            <label>
              <input
                type="checkbox"
                checked={@ticked.has(theirs.origin())}
                on.change={tick(theirs.origin(), checked)}
              />
              "Bring back their interview {theirs.number}"
            </label>
          </div>
        }
      </div>
    }
    <footer>
      <button on.click={on.close()}>"Cancel"</button>
      <button class="primary" on.click={confirm()}>"Add to my study"</button>
    </footer>
  </dialog.Dialog>
}

fn report(before: Study) {
  added = notebook.current.interviews.size - before.interviews.size
  if notebook.current == before {
    toasts.show("Nothing was changed.")
  } else if notebook.is_unsaved {
    toasts.show("The backup is added, but couldn’t be saved here. Keep its file.", kind: :error)
  } else if added == 0 {
    toasts.show("Made the changes that you ticked.", kind: :success)
  } else {
    toasts.show("Added {added.with_noun("interview", "interviews")}.", kind: :success)
  }
}

view Counts(preview: Preview) {
  <ul class="counts">
    <li><strong>"{preview.new}"</strong> " new"</li>
    <li><strong>"{preview.already_here}"</strong> " already here"</li>
    <li><strong>"{preview.different.size}"</strong> " different"</li>
    <li><strong>"{preview.deleted_here.size}"</strong> " deleted here"</li>
    <li><strong>"{preview.unfinished}"</strong> " unfinished"</li>
  </ul>
  if preview.unfinished > 0 { <p class="muted">"An unfinished interview isn’t added."</p> }
}

view Versions(difference: Difference, is_ticked: Bool, on.tick: Bool) {
  number = difference.mine.number

  <div class="choice stack">
    <div class="columns">
      <Version title="Your interview {number}" interview={difference.mine}/>
      <Version title="Their version" interview={difference.theirs}/>
    </div>
    <label>
      <input
        type="checkbox"
        checked={is_ticked}
        disabled={difference.is_on_pad}
        on.change={on.tick(checked)}
      />
      "Take their version of interview {number}"
    </label>
    if difference.is_on_pad {
      <small class="warning">
        "Interview {number} is on your pad. Finish or discard that first."
      </small>
    }
  </div>
}

view Version(title: Str, interview: Interview) {
  <div class="version">
    <strong>{title}</strong>
    <small class="muted">{described(interview)}</small>
    if interview.entries.is_empty() {
      <span class="muted">"No words"</span>
    } else {
      <span class="word">{interview.transcript()}</span>
    }
  </div>
}

// It has every detail, since any of them may be the one that differs.
fn described(interview: Interview) -> Text {
  about = interview.details
  var parts: List<Text> = [locale.date(about.day), about.topic.label, about.neighborhood]
  if not about.volunteer.is_empty() { parts.push("volunteer {about.volunteer}") }
  if not about.interviewer.is_empty() { parts.push("by {about.interviewer}") }
  parts.join(" · ")
}
