// The finished interviews, as they were written down.
import ../records/file_buttons { FileButtons }
import ../records/interview_table { InterviewTable }
import ../state/choice
import ../state/notebook

pub view RecordsScreen() {
  <header>
    <hgroup>
      <p class="eyebrow">
        "All topics · {notebook.current.interviews.size.with_noun("interview", "interviews")}"
      </p>
      <h1>"Just as you wrote it"</h1>
    </hgroup>
    <FileButtons/>
  </header>
  <InterviewTable/>
  if not choice.is_sample {
    <div class="row">
      <span class="muted">
        "Your study is kept only in this browser, so back it up after each day’s work."
      </span>
      <button class="link end" on.click={choice.show_sample(true)}>
        "Look at the sample study"
      </button>
    </div>
  }
}
