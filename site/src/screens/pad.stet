// The screen that's used during an interview, and between one and the next.
import icons { Icon }
import locale
import time
import widgets/dialog
import ../pad/details_form { DetailsForm }
import ../pad/spoken_list { SpokenList }
import ../pad/word_entry { WordEntry }
import ../parts/save_toast { report_save }
import ../rules/interview { Details, Interview }
import ../rules/spelling
import ../state/edits
import ../state/notebook
import ../state/viewed

pub view PadScreen() {
  if notebook.current.open is some(open) {
    <OpenInterview key={open.number} open={open}/>
  } else {
    <NextInterview/>
  }
}

view NextInterview() {
  var suggested = suggested_details()

  // This may be left open overnight, and a day begins on the minute.
  task look_at_the_date_each_minute {
    loop {
      await sleep(1m - Duration.from_ms(Clock.now().ms() % 1m.ms()))
      @suggested.day = today()
    }
  }

  // A sleeping phone stops its timers.
  task look_at_the_date_on_waking {
    loop {
      await Window.wait_for(["visibilitychange"])
      @suggested.day = today()
    }
  }

  <div class="next-interview">
    <div class="card stack">
      <h1>"Who’s next?"</h1>
      <DetailsForm initial={@suggested} on.save={edits.start(value)}>
        <button class="primary">"Start interview" <Icon name={icons.arrow_right}/></button>
      </DetailsForm>
    </div>
    <ol class="method">
      <li>
        <strong>"Ask, then wait."</strong>
        " Have the volunteer name every Sheng word they know for the topic."
      </li>
      <li>
        <strong>"Keep their order."</strong>
        " Tap or type each word as it comes. Spell it as you hear it, and merge the variants later."
      </li>
      <li>
        <strong>"Own up to hints."</strong>
        " Mark any word that you had to suggest. It’s recorded, and never scores."
      </li>
    </ol>
  </div>
}

// An interviewer usually stays in one neighborhood for several interviews.
fn suggested_details() -> Details {
  last: read Interview? = notebook.current.last_recorded_here()
  Details {
    topic: viewed.topic,
    neighborhood: last?.details.neighborhood else "",
    day: today(),
    interviewer: last?.details.interviewer else "",
  }
}

fn today() -> time.Date {
  locale.local_date(Clock.now()) else panic("the clock has no date")
}

view OpenInterview(open: Interview) {
  var typed = ""
  var is_editing_details = false

  live is_correction = notebook.current.find(open.number) is not none

  // On a touch screen, the keyboard would cover the tiles.
  task get_ready_to_type {
    if not Window.matches_media("(pointer: coarse)") { Window.focus("word") }
  }

  <hgroup>
    <p class="eyebrow row">
      <span>{caption(open)}</span>
      <button
        class="ghost icon small"
        aria-label="Edit details"
        data-tip="Edit details"
        on.click={@is_editing_details = true}
      >
        <Icon name={icons.pencil}/>
      </button>
    </p>
    <h1>"“{open.details.topic.question}”"</h1>
  </hgroup>
  if @is_editing_details {
    <DetailsDialog details={open.details} on.close={@is_editing_details = false}/>
  }
  <div class="pad">
    <WordEntry open={open} typed={edit @typed}/>
    <div class="sheet-of-paper card stack">
      <SpokenList open={open}/>
      <footer class="row">
        <button class="ghost" on.click={discard(open)}>
          if @is_correction { "Discard changes" } else { "Discard" }
        </button>
        <button class="primary end" on.click={finish(open, spelling.tidy(@typed))}>
          <Icon name={icons.check}/>
          if @is_correction { "Save changes" } else { "Finish interview" }
        </button>
      </footer>
    </div>
  </div>
}

view DetailsDialog(details: Details, on.close) {
  <dialog.Dialog aria-label="Interview details" on.close={on.close()}>
    <h2>"Interview details"</h2>
    <DetailsForm
      initial={details}
      on.save={
        edits.set_details(value)
        on.close()
      }
    >
      <button type="button" on.click={on.close()}>"Cancel"</button>
      <button class="primary">"Save details"</button>
    </DetailsForm>
  </dialog.Dialog>
}

fn caption(open: Interview) -> Text {
  parts: List<Text> = ["Interview {open.number}", open.details.neighborhood, open.details.volunteer]
  parts.filter(part => not part.is_empty()).join(" · ")
}

action finish(open: Interview, unadded: Text) {
  skip if running

  if not unadded.is_empty() {
    if not await dialog.confirm(
      "“{unadded}” is typed, but not added",
      accept: "Finish without it",
      decline: "Go back",
    ) {
      return
    }
  }

  if open.entries.is_empty() {
    detail = "It will count as a volunteer who could think of none, which lowers every score."
    if not await dialog.confirm("Save an interview with no words?", detail, accept: "Save it") {
      return
    }
  }

  if not edits.finish(open) { return }
  report_save(
    "Interview {open.number} is saved.",
    unsaved: "Interview {open.number} is finished, but couldn’t be saved.",
  )
}

action discard(open: Interview) {
  skip if running

  if not open.entries.is_empty() {
    if not await dialog.confirm(
      "Discard what’s on the pad?",
      accept: "Discard it",
      is_destructive: true,
    ) {
      return
    }
  }

  edits.discard(open)
}
