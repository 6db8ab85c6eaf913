import widgets/toasts
import ../state/notebook

// Reports the change that has just been made, so that it's never called saved when it wasn't.
pub fn report_save(saved: Str, unsaved: Str) {
  if notebook.is_unsaved {
    toasts.show(unsaved, kind: :error)
  } else {
    toasts.show(saved, kind: :success)
  }
}
