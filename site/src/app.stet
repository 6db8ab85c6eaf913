// An interviewer's pad for the words that people name aloud, and what can be learned from them.
import icons { Icon }
import router
import site
import widgets/dialog
import widgets/toasts
import widgets/tooltips
import ./pad/word_entry
import ./parts/sample_banner { SampleBanner }
import ./parts/undo_buttons
import ./parts/unreadable_warnings { UnreadableWarnings }
import ./screens/growth { GrowthScreen }
import ./screens/pad { PadScreen }
import ./screens/places { PlacesScreen }
import ./screens/records { RecordsScreen }
import ./screens/spellings { SpellingsScreen }
import ./screens/words { WordsScreen }
import ./state/changes
import ./state/choice
import ./state/notebook
import ./state/unreadable

// Interviews happen where the signal is poor, so the page opens without a network.
const config = site.Config { base: "./", offline: site.Offline { files: ["icon.svg"] } }

// Only these two save a study, and each first makes sure that its tab is up to date.
claim never uses notebook.save except [changes.make_without_undo, changes.step]

// An unreadable study is discarded only after a question that was answered with yes.
claim before unreadable.discard(_) { dialog.confirm returned true }
claim never uses notebook.erase_own_text except [unreadable.discard]

// A screen's name is the address's fragment, so the page needs nothing from its host.
table Screen | label: Str  | icon: icons.Drawing {
  pad        | "Pad"       | icons.notebook_pen
  words      | "Words"     | icons.list_ordered
  spellings  | "Spellings" | icons.merge
  places     | "Places"    | icons.map_pin
  growth     | "Growth"    | icons.trending_up
  records    | "Records"   | icons.archive
}

live screen = Screen.from_name(router.fragment()) else :pad

// The outermost element hears a key even when nothing has the focus, as after a word is removed.
fn press(key: KeyEvent) {
  undo_buttons.press(key)
  if @screen == :pad and notebook.current.open is not none { word_entry.catch_typing(key) }
}

view Page() {
  <title>"{@screen.label} · Slang Listing Interviews"</title>

  // The id matches the fragment, which makes a link to a screen scroll to its top.
  <div id={@screen.name} class="shell" on.keydown={press(event)}>
    <header>
      <a class="brand" href="#pad"><Icon name={icons.speech}/>"Slang Listing"</a>
      <nav>
        for choice in Screen.all {
          <a href="#{choice.name}" aria-current={if choice == @screen { "page" }}>
            <Icon name={choice.icon}/>
            {choice.label}
          </a>
        }
      </nav>
      <undo_buttons.UndoButtons/>
    </header>
    <main class="flow" key={choice.is_sample}>
      if choice.is_sample { <SampleBanner/> }
      if not unreadable.texts.is_empty() { <UnreadableWarnings/> }
      // Stet's own notice can be dismissed, and doesn't come back while saves go on failing.
      if choice.is_sample and notebook.is_own_unsaved {
        <p class="alert danger" role="alert">
          "Your own study has changes that aren’t saved. Go to it and back it up before you leave the page."
        </p>
      } else if notebook.is_unsaved {
        <p class="alert danger" role="alert">
          "Your latest changes aren’t saved. Back up from Records before you leave the page."
        </p>
      }
      // An open interview is only hidden, so it keeps a half-typed word.
      if @screen == :pad or notebook.current.open is not none {
        <div class="stack" hidden={@screen != :pad}><PadScreen/></div>
      }
      match @screen {
        :pad => {}
        :words => <WordsScreen/>
        :spellings => <SpellingsScreen/>
        :places => <PlacesScreen/>
        :growth => <GrowthScreen/>
        :records => <RecordsScreen/>
      }
    </main>
    <dialog.ConfirmDialog/>
    <toasts.ToastList/>
    <tooltips.Tooltips/>
  </div>
}
