// The finished interviews, as they were written down.
import ../notebook
import ../records/interview_table { InterviewTable }

pub view RecordsScreen() {
  <header>
    <hgroup>
      <p class="eyebrow">
        "All topics · {notebook.current.interviews.size.with_noun("interview", "interviews")}"
      </p>
      <h1>"Just as you wrote it"</h1>
    </hgroup>
  </header>
  <InterviewTable/>
}
