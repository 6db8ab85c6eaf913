// The frame that the screens of results share.
import icons { Icon }
import ../state/viewed
import ./topic_picker { TopicPicker }

// `children` is drawn only once the topic has an interview.
pub view Analysis(title: Str, children: view()) {
  <TopicHeader title={title}><VariantsWarning/></TopicHeader>
  if viewed.listings.is_empty() { <NoInterviews/> } else { <Results>children()</Results> }
}

// `children` goes under the title.
pub view TopicHeader(title: Str, children: view()) {
  <header>
    <hgroup>
      <p class="eyebrow">
        "{viewed.topic.label} · {viewed.listings.size.with_noun("interview", "interviews")}"
      </p>
      <h1>{title}</h1>
      children()
    </hgroup>
    <TopicPicker chosen={viewed.topic} on.pick={viewed.show_topic(value)}/>
  </header>
}

pub view NoInterviews() {
  <div class="empty">
    <Icon name={icons.speech}/>
    <p>"No interview about {viewed.topic.name} has been finished yet."</p>
    <a class="button primary" href="#pad">"Go to the pad"</a>
  </div>
}

// What's in it starts over with each topic.
pub view Results(children: view()) {
  <div class="results" key={viewed.topic}>children()</div>
}

// A spelling that isn't merged splits a score, and passes for a new word or a local one.
view VariantsWarning() {
  if not viewed.proposals.is_empty() {
    <p>
      "These results may change once you "
      <a href="#spellings">
        "review {viewed.proposals.size.with_noun("possible variant", "possible variants")}"
      </a>
      "."
    </p>
  }
}

// One part of a screen, with a line that says how to read it.
pub view Part(title: Str, hint: Str, children: view(), ...div) {
  <div class="part" ...>
    <hgroup><h2>{title}</h2><p>{hint}</p></hgroup>
    children()
  </div>
}
