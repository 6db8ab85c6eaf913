import ../rules/ranking
import ../state/edits
import ../state/viewed

pub view MergeForm() {
  var variant = ""
  var word = ""

  live words = ranking.vocabulary(viewed.listings).sorted()

  // A chosen word may have been merged away since, from one of the proposals.
  live is_ready = @variant != @word and @words.has(@variant) and @words.has(@word)

  fn submit() {
    if @is_ready {
      edits.merge(replace(edit @variant, ""), replace(edit @word, ""))
    }
  }

  <form on.submit={submit()}>
    <div class="fields">
      <WordSelect label="Count this" words={@words} chosen={edit @variant}/>
      <WordSelect label="As this" words={@words} chosen={edit @word}/>
      <button disabled={not @is_ready}>"Merge"</button>
    </div>
  </form>
}

view WordSelect(label: Str, words: [Text], edit chosen: Text) {
  <label>
    {label}
    <select value={if words.has(@chosen) { @chosen } else { "" }} on.change={@chosen = value}>
      <option value="">"Choose…"</option>
      for word in words { <option value={word}>{word}</option> }
    </select>
  </label>
}
