// The topic that's being looked at, and what the study has about it.
import ../rules/interview { Topic }
import ./notebook

pub var topic = notebook.current.latest_topic()

pub live merges = notebook.current.merges_for(@topic)
pub live interviews = notebook.current.interviews_about(@topic)
pub live listings = notebook.current.listings(@topic)
pub live proposals = notebook.current.proposals(@topic)

pub fn show_topic(chosen: Topic) { @topic = chosen }
