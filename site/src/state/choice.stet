// Which study this tab shows and records into: the sample, or one's own.
import storage
import ./history

// Whether the sample was chosen last, in any tab and in this one. They're read only as a tab opens.
live latest_choice = storage.slot("shows-sample", true, area: :unsent)
live tab_choice = storage.slot("tab-shows-sample", true, area: :tab, shows_notice: false)

pub var is_sample = @tab_choice.found else @latest_choice.value

// A tab that hasn't chosen keeps the study that it opened on, through a reload too.
task keep_opening_choice { @tab_choice.set(@is_sample) }

pub fn show_sample(is_wanted: Bool) {
  @is_sample = is_wanted
  @tab_choice.set(is_wanted)
  @latest_choice.set(is_wanted)
  history.forget()
}
