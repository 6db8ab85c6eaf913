import ./helpers { details, record }

test "the neighborhood on the pad keeps its name, though an added interview got there first" {
  var study = Study(), backup = Study()
  record(edit backup, "ngara", "doh")
  study.start(details("Ngara"), "mine")
  add_interviews(edit study, backup, Set())
  study.finish()
  expect study.interviews.map(it => it.number) == [1, 2] and study.neighborhoods() == ["Ngara"]
}

test "an interview that's unfinished here and finished in the backup counts once" {
  var study = Study()
  study.start(details("Kibera"), "mine")
  var backup = copy study
  backup.change_open(open => open.add("doh"))
  backup.finish()
  expect preview(study, backup).different.map(it => it.is_on_pad) == [true]
  add_interviews(edit study, backup, Set.of([backup.interviews[0].origin()]))
  study.finish()
  expect study.interviews.map(it => it.transcript()) == [""]
}

test "a version differs by the order of its entries, or by its interviewer" {
  var study = Study()
  record(edit study, "Kibera", "doh ganji")
  var backup = copy study
  backup.reopen(1)
  if each(false, true) {
    backup.change_open(open => open.details.interviewer = "Amina")
  } else {
    backup.change_open(open => open.remove(1))
    backup.change_open(open => open.add("doh"))
  }

  expect preview(study, backup) == Preview { already_here: 1, unfinished: 0 }
  backup.finish()
  expect preview(study, backup).different.size == 1
}

test "an added interview doesn't choose the topic that the page opens on" {
  var study = Study(), backup = Study()
  record(edit backup, "Kibera", "mat", topic: :buses)
  study.start(details("Kibera", :friends), "mine")
  study.finish()
  add_interviews(edit study, backup, Set())
  expect study.interviews.last()?.details.topic == :buses and study.latest_topic() == :friends
}
