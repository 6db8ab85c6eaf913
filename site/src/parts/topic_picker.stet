import icons { Icon }
import ../rules/interview { Topic }

table icon_for(topic: Topic) -> icons.Drawing {
  :money   => icons.banknote
  :friends => icons.users
  :buses   => icons.bus
}

pub view TopicPicker(chosen: Topic, on.pick: Topic) {
  <div class="segmented" role="group" aria-label="Topic">
    for topic in Topic.all {
      <button type="button" aria-pressed={topic == chosen} on.click={on.pick(topic)}>
        <Icon name={icon_for(topic)}/>
        {topic.label}
      </button>
    }
  </div>
}
