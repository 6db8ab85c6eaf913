// Where words are put in as they're spoken.
import icons { Icon }
import ../notebook

pub view WordEntry() {
  var typed = ""
  var is_prompting = false

  fn add_typed() { notebook.add_word(replace(edit @typed, ""), @is_prompting) }

  <div class="entry stack" class.prompting={@is_prompting}>
    <div class="segmented" role="group" aria-label="Who is naming the words">
      <button aria-pressed={not @is_prompting} on.click={@is_prompting = false}>
        <Icon name={icons.speech}/>"They said it"
      </button>
      <button aria-pressed={@is_prompting} on.click={@is_prompting = true}>
        <Icon name={icons.lightbulb}/>"I suggested it"
      </button>
    </div>
    <form on.submit={add_typed()}>
      <input aria-label="Word" value={edit @typed}/>
      <button disabled={@typed.is_blank()}>"Add"</button>
    </form>
  </div>
}
