// A backup's renames, merges and kept-apart pairs, to tick in its preview.
import ../rules/decisions { Decision, Objection, Offer }
import ./ticks { tick }

// One that's left out never shows a tick, so the ticks are just what will be done.
pub view SpellingOffers(offers: [Offer], edit ticked: Set<Decision>) {
  live allowed = offers.filter(offer => offer.objection is none)

  <div class="offers stack">
    <hgroup>
      <h3>"Spellings"</h3><p>"Nothing is renamed, merged or kept apart unless you tick it."</p>
    </hgroup>
    if not @allowed.is_empty() {
      <label>
        <input
          type="checkbox"
          checked={@allowed.all(offer => @ticked.has(offer.decision))}
          on.change={
            @ticked = if checked { Set.of(offers.map(offer => offer.decision)) } else { Set() }
          }
        />
        "Tick them all"
      </label>
    }
    for offer in offers {
      <div class="offer">
        <label>
          <input
            type="checkbox"
            checked={offer.objection is none and @ticked.has(offer.decision)}
            disabled={offer.objection is not none}
            on.change={tick(edit @ticked, offer.decision, checked)}
          />
          <span>{label(offer.decision)}</span>
        </label>
        if offer.objection is some(objection) {
          <small class="warning">{reason(objection)}</small>
        } else if offer.decision is :rename(_, theirs) and theirs.joins_my_words {
          <small class="warning">
            "This merges words that are separate here. You can unmerge them on Spellings."
          </small>
        }
      </div>
    }
  </div>
}

fn label(decision: Decision) -> Text {
  match decision {
    :rename(topic, theirs) =>
      "{topic.label}: rename {theirs.words.join(" and ")} to {theirs.rename.name}"
    :merge(topic, link) => "{topic.label}: merge {link.variant} into {link.word}"
    :keep_apart(pair) => "{pair.topic.label}: keep {pair.first} and {pair.second} apart"
  }
}

// As the Spellings screen writes it.
pub fn name(decision: Decision) -> Text {
  match decision {
    :rename(_, theirs) => "{theirs.words.join(" and ")} → {theirs.rename.name}"
    :merge(_, link) => "{link.variant} → {link.word}"
    :keep_apart(pair) => "{pair.first} ≠ {pair.second}"
  }
}

fn reason(objection: Objection) -> Text {
  match objection {
    :joins(pair) => "Left out, since you keep {pair.first} and {pair.second} apart."
    :is_one_word => "Left out, since they’re one word here."
    :refused(refusal) => "Left out. {refusal.reason()}"
  }
}
