import icons { Icon }
import ../rules/study { KeptApart }
import ../rules/variants { Candidate, Proposal }
import ../state/edits
import ../state/viewed

pub view ProposalCard(proposal: Proposal) {
  (usual, other) = (proposal.usual.word, proposal.other.word)

  <li class="proposal card stack">
    <div class="face-off">
      <Spelling candidate={proposal.usual}/>
      <span class="alike" aria-hidden="true">"≈"</span>
      <Spelling candidate={proposal.other}/>
    </div>
    <p class="reason muted">
      {proposal.likeness.reason}
      if proposal.alike.0 != usual or proposal.alike.1 != other {
        " That’s going by {proposal.alike.0} and {proposal.alike.1}."
      }
      if proposal.together > 0 {
        <span class="warning">
          " But {proposal.together.with_noun("interview has", "interviews have")} both, so they may be different words."
        </span>
      }
    </p>
    <div class="row choices">
      <button
        class="likely"
        aria-label="Merge {other} into {usual}"
        on.click={edits.merge(other, usual)}
      >
        <Icon name={icons.merge}/>"Merge into {usual}"
      </button>
      <button
        class="ghost"
        aria-label="Merge {usual} into {other}"
        on.click={edits.merge(usual, other)}
      >
        "Merge into {other}"
      </button>
      <button
        class="ghost"
        aria-label="Keep apart {usual} and {other}"
        on.click={edits.keep_apart(KeptApart(viewed.topic, usual, other))}
      >
        "Keep apart"
      </button>
    </div>
  </li>
}

view Spelling(candidate: Candidate) {
  <div class="spelling">
    <span class="word">{candidate.word}</span>
    <small class="muted">"in {candidate.heard.with_noun("interview", "interviews")}"</small>
  </div>
}
