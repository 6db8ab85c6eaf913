// What a backup would add to the study, and the choices about it.
import locale
import widgets/dialog
import widgets/toasts
import ../parts/save_toast { report_save }
import ../rules/addition { Difference, Preview, Ticked }
import ../rules/decisions { Offer }
import ../rules/interview { Interview, Origin }
import ../rules/study { Study }
import ../state/edits
import ../state/notebook
import ../state/stale_tab
import ./spelling_offers { SpellingOffers }
import ./ticks { tick }

pub view AddDialog(backup: Study, on.close) {
  var seen = notebook.current
  var ticked = Ticked {}

  live preview = addition.preview(@seen, backup)
  live offered = decisions.offered(@seen, backup)
  live offers = decisions.rehearse(@seen, @offered, @ticked.decisions)

  fn confirm() {
    if edits.add_backup(@seen, backup, @ticked) {
      report(@seen)
      report_left_out(@offers)
      on.close()
    } else {
      // Another tab has changed the study, so the preview starts again.
      @seen = stale_tab.catch_up()
      @ticked = Ticked {}
    }
  }

  <dialog.Dialog aria-label="Add this backup?" on.close={on.close()}>
    <h2>"Add this backup?"</h2>
    <div class="scrolls stack">
      <Counts preview={@preview}/>
      if not @preview.different.is_empty() {
        <div class="different stack">
          <hgroup>
            <h3>"Different"</h3>
            <p>"Yours stays unless you tick theirs. Prompted words are in brackets."</p>
          </hgroup>
          for difference in @preview.different key difference.mine.number {
            origin = difference.theirs.origin()
            <Versions
              difference={difference}
              is_ticked={@ticked.interviews.has(origin)}
              on.tick={tick(edit @ticked.interviews, origin, value)}
            />
          }
        </div>
      }
      if not @preview.deleted_here.is_empty() {
        <div class="deleted stack">
          <hgroup><h3>"Deleted here"</h3><p>"Each stays out unless you tick it."</p></hgroup>
          for theirs in @preview.deleted_here key theirs.number {
            <div class="choice stack">
              <Version title="Their interview {theirs.number}" interview={theirs}/>
              <label>
                <input
                  type="checkbox"
                  checked={@ticked.interviews.has(theirs.origin())}
                  on.change={tick(edit @ticked.interviews, theirs.origin(), checked)}
                />
                "Bring back their interview {theirs.number}"
              </label>
            </div>
          }
        </div>
      }
      if not @offers.is_empty() {
        <SpellingOffers offers={@offers} ticked={edit @ticked.decisions}/>
      }
    </div>
    <footer>
      <button on.click={on.close()}>"Cancel"</button>
      <button class="primary" on.click={confirm()}>"Add to my study"</button>
    </footer>
  </dialog.Dialog>
}

fn report(before: Study) {
  if notebook.current == before { return toasts.show("Nothing was changed.") }
  added = notebook.current.interviews.size - before.interviews.size
  done = if added == 0 {
    "Made the changes that you ticked."
  } else {
    "Added {added.with_noun("interview", "interviews")}."
  }

  report_save(done, unsaved: "The backup is added, but couldn’t be saved here. Keep its file.")
}

const left_out_named = 5

// The preview has said why, but on a phone that may have been out of sight.
fn report_left_out(offers: [Offer]) {
  names = offers.filter(it => it.objection is not none).map(it => spelling_offers.name(it.decision))
  if names.is_empty() { return }
  rest = if names.size > left_out_named { " and {names.size - left_out_named} more" } else { "" }
  toasts.show(
    "Left out, since your decisions win: {names.first_items(left_out_named).join(", ")}{rest}.",
    duration: 10s,
  )
}

view Counts(preview: Preview) {
  <ul class="counts">
    <li><strong>"{preview.new}"</strong> " new"</li>
    <li><strong>"{preview.already_here}"</strong> " already here"</li>
    <li><strong>"{preview.different.size}"</strong> " different"</li>
    <li><strong>"{preview.deleted_here.size}"</strong> " deleted here"</li>
    <li><strong>"{preview.unfinished}"</strong> " unfinished"</li>
  </ul>
  if preview.unfinished > 0 { <p class="muted">"An unfinished interview isn’t added."</p> }
}

view Versions(difference: Difference, is_ticked: Bool, on.tick: Bool) {
  number = difference.mine.number

  <div class="choice stack">
    <div class="columns">
      <Version title="Your interview {number}" interview={difference.mine}/>
      <Version title="Their version" interview={difference.theirs}/>
    </div>
    <label>
      <input
        type="checkbox"
        checked={is_ticked}
        disabled={difference.is_on_pad}
        on.change={on.tick(checked)}
      />
      "Take their version of interview {number}"
    </label>
    if difference.is_on_pad {
      <small class="warning">
        "Interview {number} is on your pad. Finish or discard that first."
      </small>
    }
  </div>
}

view Version(title: Str, interview: Interview) {
  <div class="version">
    <strong>{title}</strong>
    <small class="muted">{described(interview)}</small>
    if interview.entries.is_empty() {
      <span class="muted">"No words"</span>
    } else {
      <span class="word">{interview.transcript()}</span>
    }
  </div>
}

// It has every detail, since any of them may be the one that differs.
fn described(interview: Interview) -> Text {
  about = interview.details
  var parts: List<Text> = [locale.date(about.day), about.topic.label, about.neighborhood]
  if not about.volunteer.is_empty() { parts.push("volunteer {about.volunteer}") }
  if not about.interviewer.is_empty() { parts.push("by {about.interviewer}") }
  parts.join(" · ")
}
