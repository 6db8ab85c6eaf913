// Who is being asked about what, and where.
import text_search
import time
import widgets/combobox
import ../parts/topic_picker { TopicPicker }
import ../rules/interview { Details }
import ../rules/spelling
import ../state/notebook

// `children` has the form's buttons.
pub view DetailsForm(initial: Details, on.save: Details, children: view()) {
  var topic = initial.topic
  var neighborhood = initial.neighborhood
  var volunteer = initial.volunteer
  var interviewer = initial.interviewer
  var day: time.Date? = initial.day
  var is_day_chosen = false
  var problem = ""

  live known = notebook.current.neighborhoods()
    .filter(name => text_search.contains(name, @neighborhood.trim()))

  task follow_the_day {
    run while not @is_day_chosen
    restart on initial.day

    @day = initial.day
  }

  fn submit() {
    place = spelling.tidy(@neighborhood)
    if place.is_empty() {
      @problem = "Say which neighborhood this volunteer is from."
    } else if @day is some(day) {
      on.save(Details {
        topic: @topic,
        neighborhood: place,
        volunteer: spelling.tidy(@volunteer),
        day,
        interviewer: spelling.tidy(@interviewer),
      })
    } else {
      @problem = "Give the date of the interview."
    }
  }

  <form on.submit={submit()} on.input={@problem = ""}>
    <TopicPicker chosen={@topic} on.pick={@topic = value}/>
    <div class="stack field">
      <label for="neighborhood">"Neighborhood"</label>
      <combobox.Combobox
        id="neighborhood"
        placeholder="Such as Kibera"
        text={@neighborhood}
        options={@known}
        no_options=""
        on.input={@neighborhood = value}
        on.pick={@neighborhood = value}
      >
        view row(name) { {name} }
      </combobox.Combobox>
    </div>
    <div class="columns pair">
      <label>
        "Volunteer"
        <input autocomplete="off" placeholder="A code, if you like" value={edit @volunteer}/>
      </label>
      <label>
        "Date"
        <input type="date" value={edit @day} on.input={@is_day_chosen = true}/>
      </label>
    </div>
    <label>
      "Interviewer"
      <input autocomplete="off" placeholder="Your name, if you like" value={edit @interviewer}/>
    </label>
    if not @problem.is_empty() { <p class="alert danger" role="alert">{@problem}</p> }
    <footer>children()</footer>
  </form>
}
