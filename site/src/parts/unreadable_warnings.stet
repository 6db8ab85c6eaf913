// A warning for each saved study that can't be read, which offers its text as a file.
import browser
import icons { Icon }
import widgets/dialog
import ../state/unreadable

pub view UnreadableWarnings() {
  <div class="stack">
    for at, text in unreadable.texts key at {
      number = if unreadable.texts.size == 1 { "" } else { " {at + 1}" }
      <div class="unreadable alert danger" role="alert">
        <p>
          <strong>"Your saved study can’t be read."</strong>
          " Its text is kept until you discard it. You can go on interviewing meanwhile, or restore a backup from Records."
        </p>
        <div class="row">
          <button
            class="download small"
            on.click={Files.download(
              File([text], "sheng-unreadable-study{number.replace(" ", "-")}.txt")
            )}
          >
            <Icon name={icons.download}/>"Download the unreadable text{number}"
          </button>
          <button class="discard ghost small" on.click={discard(copy text)}>
            "Discard the unreadable text{number}"
          </button>
        </div>
      </div>
    }
  </div>
}

action discard(text: Text) {
  skip if running

  if await dialog.confirm(
    "Discard the unreadable text?",
    "It may have interviews that could be recovered. No backup has it, and Undo can’t bring it back.",
    accept: "Discard it for good",
    is_destructive: true,
  ) {
    unreadable.discard(text)
  }
}
