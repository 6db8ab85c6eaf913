import icons { Icon }
import ../state/choice

pub view SampleBanner() {
  <aside aria-label="Sample study">
    <Icon name={icons.flask_conical}/>
    <p>
      <strong>"A made-up sample."</strong> <span class="wide-only">
        " Its interviews never happened, so try anything."
      </span>
    </p>
    <button class="small" on.click={choice.show_sample(false)}>"Go to my own study"</button>
  </aside>
}
