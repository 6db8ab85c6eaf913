import browser
import icons { Icon }
import uploads
import widgets/dialog
import widgets/menus
import widgets/toasts
import ../parts/save_toast { report_save }
import ../rules/study { Study }
import ../rules/study_files { Backup }
import ../state/choice
import ../state/edits
import ../state/stale_tab
import ../state/unreadable
import ./add_dialog { AddDialog }

pub view FileButtons() {
  <div class="row">
    <menus.Menu>
      view label() { <Icon name={icons.sheet}/>"Export" }
      <menus.MenuItem
        on.click={download(study_files.interviews_csv(stale_tab.catch_up()), "interviews.csv")}
      >
        "Interviews, as CSV"
      </menus.MenuItem>
      <menus.MenuItem
        on.click={download(study_files.scores_csv(stale_tab.catch_up()), "scores.csv")}
      >
        "Scores, as CSV"
      </menus.MenuItem>
    </menus.Menu>
    if not choice.is_sample { <AddButton/> }
    <uploads.FileButton
      accept=".json"
      multiple={false}
      on.files={for file in value { restore(file) }}
    >
      <Icon name={icons.upload}/>"Restore"
    </uploads.FileButton>
    <button class="primary" on.click={back_up()}><Icon name={icons.download}/>"Back up"</button>
  </div>
}

view AddButton() {
  var chosen: Study? = none

  action choose(file: File) {
    queue if running

    backup = await load_or_refuse(file) else return
    if backup.is_sample {
      toasts.show(
        "That’s a backup of the made-up sample, so it can’t be added to your study.",
        kind: :error,
      )
    } else {
      stale_tab.catch_up()
      @chosen = backup.study
    }
  }

  <span class="add-backup">
    <uploads.FileButton
      accept=".json"
      multiple={false}
      on.files={for file in value { choose(file) }}
    >
      <Icon name={icons.file_plus}/>"Add a backup"
    </uploads.FileButton>
  </span>
  if @chosen is some(backup) { <AddDialog backup={backup} on.close={@chosen = none}/> }
}

fn back_up() {
  download(study_files.backup(stale_tab.catch_up(), choice.is_sample), "backup.json")
  if not unreadable.texts.is_empty() {
    toasts.show(
      "This backup doesn’t have the unreadable study. Download that from its warning.",
      kind: :warning,
      duration: 10s,
    )
  }
}

fn download(text: Str, name: Str) {
  prefix = if choice.is_sample { "made-up-sample" } else { "sheng" }
  Files.download(File([text], "{prefix}-{name}"))
}

// Returns the backup that's in a chosen file. If there's none, it tells the interviewer.
fn load_or_refuse(file: File) -> Backup? {
  text = await Files.read_text(file)
  backup = study_files.read_backup(text else "")
  if backup is none {
    toasts.show("That file isn’t a backup from this page, or it’s damaged.", kind: :error)
  }

  backup
}

action restore(file: File) {
  queue if running

  backup = await load_or_refuse(file) else return
  size = backup.study.interviews.size.with_noun("interview", "interviews")
  if not backup.is_sample and stale_tab.has_own_work() {
    detail = "The backup has {size}. Anything that isn’t in it will be removed."
    if not await dialog.confirm(
      "Replace your own study?",
      detail,
      accept: "Replace it",
      is_destructive: true,
    ) {
      return
    }
  }

  if not edits.restore(backup) { return }
  report_save(
    "Restored {size}.",
    unsaved: "The backup is open, but couldn’t be saved here. Keep its file.",
  )
  if backup.study.unfinished() is not none {
    toasts.show("An unfinished interview is on the pad.", duration: 10s)
  }
}
