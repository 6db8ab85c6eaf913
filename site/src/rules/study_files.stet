// The files that a study can be saved to and read from.
import csv
import json { Json }
import ./interview { Interview, Line, Topic }
import ./ranking
import ./spelling
import ./study { Study }

// Every field of a Study has a default, so without this wrapper any JSON would read as an empty
// one. The sample's says so, to keep its invented interviews from being restored as real ones.
pub data Backup { study: Study, is_sample: Bool = false }

pub Backup is Json {
  is_saved = true
  study as "slang_listing_study"
}

pub fn backup(study: Study, is_sample: Bool = false) -> Text {
  json.encode(Backup { study, is_sample })
}

// Neither this nor `read_backup` reads a text that breaks a claim of Study, Interview or Merges.
// Nor do they skip a field that they don't know, which may be fieldwork under a damaged name.
pub fn read_study(text: Str) -> Study? {
  json.decode_saved<Study>(text) catch _ { return none }
}

pub fn read_backup(text: Str) -> Backup? {
  found = json.decode_saved<Backup>(text) catch _ { return none }
  Backup { ..found, study: found.study.converted() }
}

// Excel needs this at the start of a file to read it as UTF-8.
const byte_order_mark = "\u{feff}"

// A row for everything that was said, and one with no word for an interview that had none.
pub fn interviews_csv(study: Study) -> Text {
  var sheet = csv.Writer.for_people(',')
  sheet.write_row([
    "interview", "date", "topic", "neighborhood", "volunteer", "spelling", "word", "position",
    "prompted", "repeat", "neighborhood_as_typed", "interviewer", "original_number",
  ])
  names = study.neighborhood_names()
  for interview in study.interviews {
    place = names[spelling.key(interview.details.neighborhood)]
    lines = interview.lines(study.merges_for(interview.details.topic))
    if lines.is_empty() {
      sheet.write_row(
        interview_cells(interview, place) + ["", "", "", "", ""] + as_recorded_cells(interview)
      )
    }

    for line in lines {
      sheet.write_row(
        interview_cells(interview, place) + line_cells(line) + as_recorded_cells(interview)
      )
    }
  }

  byte_order_mark + sheet.take_text()
}

fn interview_cells(interview: Interview, place: Str) -> List<Text> {
  about = interview.details
  ["{interview.number}", "{about.day}", about.topic.name, place, about.volunteer]
}

// Where, by whom and under what number it was recorded. These columns are newer, and come last so
// that the others keep their places.
fn as_recorded_cells(interview: Interview) -> List<Text> {
  [interview.details.neighborhood, interview.details.interviewer, "{interview.original_number()}"]
}

fn line_cells(line: Line) -> List<Text> {
  [
    line.entry.spelling,
    line.word,
    "{line.position}",
    "{line.entry.is_prompted}",
    "{line.is_repeat}",
  ]
}

pub fn scores_csv(study: Study) -> Text {
  var sheet = csv.Writer.for_people(',')
  sheet.write_row(["topic", "word", "score", "named", "said_first", "prompted", "interviews"])
  for topic in Topic.all {
    for standing in ranking.rank(study.listings(topic)) {
      sheet.write_row([
        topic.name,
        standing.word,
        standing.score().to_fixed(4),
        "{standing.named}",
        "{standing.named_first}",
        "{standing.prompted}",
        "{standing.asked}",
      ])
    }
  }

  byte_order_mark + sheet.take_text()
}
