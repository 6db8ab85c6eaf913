// Where spellings are merged into words, and taken apart again.
import icons { Icon }
import ../parts/analysis { NoInterviews, Part, Results, TopicHeader }
import ../spellings/merge_form { MergeForm }
import ../spellings/proposal_card { ProposalCard }
import ../state/edits
import ../state/notebook
import ../state/viewed

pub view SpellingsScreen() {
  <TopicHeader title="One word, or two?"/>

  // Merges and old names apply on the pad too, so they're listed even if nothing is finished.
  if viewed.listings.is_empty() and viewed.merges.links.is_empty() {
    <NoInterviews/>
  } else {
    <Results><Desk/></Results>
  }
}

view Desk() {
  <div class="desk">
    <Part
      title="Possible variants"
      hint="Merged spellings count once in an interview, at the earlier one’s position."
    >
      <Proposals/>
    </Part>
    <div class="decisions">
      <Part title="Merged" hint="Interviews keep what you wrote, so any merge can be undone.">
        <MergesMade/>
      </Part>
      <OldNames/>
      <Part title="Merge by hand" hint="For a pair that wasn’t proposed."><MergeForm/></Part>
      <PairsKeptApart/>
    </div>
  </div>
}

view Proposals() {
  if viewed.proposals.is_empty() {
    <p class="empty">"No look-alike spellings are waiting for you."</p>
  }
  <ul class="proposals" tabindex="-1">
    for proposal in viewed.proposals key (proposal.usual.word, proposal.other.word) {
      <ProposalCard proposal={proposal}/>
    }
  </ul>
}

view MergesMade() {
  live merges = viewed.merges.merged()

  <ul class="list merged" tabindex="-1">
    if @merges.is_empty() { <li class="muted">"Nothing is merged."</li> }
    for link in @merges {
      <DecisionRow
        left={link.variant}
        sign="→"
        right={viewed.merges.name_for(link.word)}
        aria-label="Unmerge {link.variant}"
        on.click={edits.unmerge(link.variant)}
      >
        <Icon name={icons.split}/>"Unmerge"
      </DecisionRow>
    }
  </ul>
}

view OldNames() {
  live names = viewed.merges.old_names()

  if not @names.is_empty() {
    <Part title="Old names" hint="Free one, and it stands by itself in old and new interviews.">
      <ul class="list" tabindex="-1">
        for name in @names {
          <DecisionRow
            kind="old-name"
            left={name}
            sign="counts as"
            right={viewed.merges.word_for(name)}
            aria-label="Free {name}"
            on.click={edits.free(name)}
          >
            <Icon name={icons.split}/>"Free"
          </DecisionRow>
        }
      </ul>
    </Part>
  }
}

view PairsKeptApart() {
  live pairs = notebook.current.pairs_shown(viewed.topic)

  if not @pairs.is_empty() {
    <Part title="Kept apart" hint="These won’t be proposed again.">
      <ul class="list apart" tabindex="-1">
        for pair in @pairs key (pair.first, pair.second) {
          <DecisionRow
            left={pair.first}
            sign="≠"
            right={pair.second}
            aria-label="Reconsider {pair.first} and {pair.second}"
            on.click={edits.reconsider(pair)}
          >
            "Reconsider"
          </DecisionRow>
        }
      </ul>
    </Part>
  }
}

// Two spellings, and a button that takes back what was decided about them. `children` is its label.
view DecisionRow(
  left: Str,
  sign: Str,
  right: Str,
  kind: Literal = "pair",
  children: view(),
  ...button,
) {
  <li>
    <div>
      <span class={kind}>
        <span class="word">{left}</span> " {sign} " <span class="word">{right}</span>
      </span>
    </div>
    <button class="ghost small" ...>children()</button>
  </li>
}
