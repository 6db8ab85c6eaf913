import fields
import icons { Icon }
import locale
import router
import time
import extra/data_table { DataTable }
import widgets/dialog
import widgets/toasts
import ../rules/interview { Interview }
import ../state/edits
import ../state/notebook

pub data InterviewRow {
  number: Int,
  day: time.Date,
  topic: Text,
  neighborhood: Text,
  volunteer: Text,
  interviewer: Text,
  words: Text,
}

pub InterviewRow is fields.Fields

fn row_for(interview: Interview) -> InterviewRow {
  details = interview.details
  InterviewRow {
    number: interview.number,
    day: details.day,
    topic: details.topic.label,
    neighborhood: details.neighborhood,
    volunteer: details.volunteer,
    interviewer: details.interviewer,
    words: interview.transcript(),
  }
}

pub view InterviewTable() {
  live columns = [
    data_table.column("number", "No."),
    data_table.column("day", "Date"),
    data_table.column("topic", "Topic", filter: true),
    data_table.column("neighborhood", "Neighborhood", filter: true),
    data_table.column("volunteer", "Volunteer"),
    data_table.column("interviewer", "Interviewer", filter: true),
    data_table.column("words", "Words [prompted]", sortable: false, cell_class: "wrap"),
    data_table.actions_column("Actions", width: 96),
  ]
  live rows = notebook.current.interviews.map(row_for)
  live table = data_table.table(@rows, row => "{row.number}", @columns, default_sort: "-number")

  <DataTable
    table={@table}
    class="in-pane"
    label="Interviews"
    empty="Finished interviews will be listed here."
  >
    view cell(row, field) {
      match field {
        "actions" => <Actions number={row.number}/>
        "day" => "{locale.date(row.day)}"
        else => "{@table.cell_text(row, field)}"
      }
    }
  </DataTable>
}

view Actions(number: Int) {
  // On a phone, the table would draw two bare buttons one over the other.
  <span style.white-space="nowrap">
    <button
      class="ghost icon small"
      aria-label="Correct interview {number}"
      data-tip="Correct"
      on.click={correct(number)}
    >
      <Icon name={icons.pencil}/>
    </button>
    <button
      class="ghost icon small"
      aria-label="Delete interview {number}"
      data-tip="Delete"
      on.click={delete(number)}
    >
      <Icon name={icons.trash_2}/>
    </button>
  </span>
}

fn correct(number: Int) {
  if not edits.reopen(number) { return }
  if notebook.current.open is some(open) and open.number != number {
    toasts.show(
      "Interview {open.number} is on the pad. Finish or discard it first.",
      kind: :warning,
    )
  } else {
    router.push("#pad")
  }
}

action delete(number: Int) {
  skip if running

  asked_about = copy (notebook.current.find(number) else return)
  is_sure = await dialog.confirm(
    "Delete interview {number}?",
    asked_about.transcript(),
    accept: "Delete",
    is_destructive: true,
  )
  if is_sure { edits.delete(asked_about) }
}
