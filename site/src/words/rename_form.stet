import widgets/dialog
import ../parts/save_toast { report_save }
import ../rules/renaming
import ../rules/spelling
import ../state/edits
import ../state/notebook
import ../state/viewed

pub view RenameForm(word: Str, on.done) {
  var typed: Text = word
  var problem = ""

  action submit() {
    skip if running

    seen = copy notebook.current
    was: Text = word
    name = spelling.key(@typed)
    outcome = renaming.rehearse(seen, viewed.topic, was, name)
    @problem = match outcome {
      :unchanged => "That’s its name already."
      :refused(refusal) => refusal.reason()
      :renamed | :merged => ""
    }

    if not @problem.is_empty() { return }
    if outcome == :merged and not await confirm_merge(was, name) { return }
    if not edits.rename(seen, was, name) { return }
    done = if outcome == :merged { "Merged {was} into {name}" } else { "Renamed {was} to {name}" }
    report_save("{done}.", unsaved: "{done}, but that couldn’t be saved.")
    await on.done()
  }

  <form class="rename" on.submit={submit()} on.input={@problem = ""}>
    <div class="name-box">
      <label>
        "Name"
        <input
          autocomplete="off"
          autocapitalize="none"
          autocorrect="off"
          spellcheck="false"
          enterkeyhint="done"
          value={edit @typed}
        />
      </label>
      <button>"Rename"</button>
    </div>
    if not @problem.is_empty() { <p class="alert danger" role="alert">{@problem}</p> }
  </form>
}

fn confirm_merge(word: Str, name: Str) -> Bool {
  await dialog.confirm(
    "Merge {word} into {name}?",
    "There’s already a word {name}, so the two would count as one. You can unmerge them on Spellings.",
    accept: "Merge them",
  )
}
