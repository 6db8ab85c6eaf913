import test_tabs { css, open_tab }
import ../older_studies { older_backup }
import ../steps {
  add, backup_of, click_each, counts, has_saved, interview, open_phone, preview, records, restore,
  saved, scores, spoken, start, two_phones, type_words,
}

with test_tabs

const joint_scores = "doh 0.67; ganji 0.50; dooh 0.22; mullah 0.11; chapaa 0.00"

test "a colleague's interviews join the study on every screen, and one Undo takes them back" {
  set_time_limit(120s)
  (a, b) = two_phones()
  (before, file) = (saved(a), backup_of(b))
  expect preview(a, file) == "2 new" and saved(a) == before
  a.click("Add to my study")
  expect a.is_visible("Added 2 interviews.")
  expect records(a) == "3 B doh, [chapaa]; 2 B ganji, dooh, mullah; 1 A doh, ganji"
  click_each(a, "Export;Interviews, as CSV")
  expect a.downloads()[0].text().replace(`"`, "").lines()[2..] == [
    "1,2027-01-05,money,Kibera,,ganji,ganji,2,false,false,Kibera,A,1",
    "2,2027-01-04,money,Dandora,,ganji,ganji,1,false,false,Dandora,B,1",
    "2,2027-01-04,money,Dandora,,dooh,dooh,2,false,false,Dandora,B,1",
    "2,2027-01-04,money,Dandora,,mullah,mullah,3,false,false,Dandora,B,1",
    "3,2027-01-06,money,Kibera,,doh,doh,1,false,false,kibera,B,2",
    "3,2027-01-06,money,Kibera,,chapaa,chapaa,2,true,false,kibera,B,2",
  ]
  expect scores(a) == joint_scores
  a.click("Places")
  expect a.texts(css(".route-board > *")) == ["Dandora", "1 interview", "Kibera", "2 interviews"]
  a.click("Growth")
  expect a.attribute(css("polyline.known"), "points") == "0,0 1,3 2,4 3,4"
  expect a.texts(css(".arrivals small")) == ["Interview 1 · Kibera", "Interview 2 · Dandora"]
  a.click("Pad")
  expect a.value("Interviewer") == "A" and a.value("Neighborhood") == "Kibera"
  a.click("Undo")
  expect saved(a) == before and preview(a, file) == "2 new"
  a.click("Cancel")
  expect saved(a) == before and records(a) == "1 A doh, ganji"
}

test "an interview counts once, however often it goes back and forth" {
  set_time_limit(120s)
  (a, b) = two_phones()
  file = backup_of(b)
  _ = add(a, file)
  joined = saved(a)
  expect add(a, file) == "2 already here" and a.is_visible("Nothing was changed.")
  expect add(b, backup_of(a)) == "1 new, 2 already here" and scores(b) == joint_scores
  expect add(a, backup_of(b)) == "3 already here" and saved(a) == joined
}

test "two interviews that were recorded separately are two, though they're alike in everything" {
  set_time_limit(120s)
  (a, third) = (open_phone("A"), open_phone("C"))
  interview(a, "Kibera", 5, "doh ganji")
  restore(third, backup_of(a))
  for tab in [a, third] { interview(tab, "Kibera", 7, "doh") }
  expect records(a) == records(third)
  expect add(a, backup_of(third)) == "1 new, 1 already here"
  expect records(a) == "3 A doh; 2 A doh; 1 A doh, ganji"
}

test "their correction, and an interview that was deleted here, come only if they're ticked" {
  set_time_limit(120s)
  (a, b) = two_phones()
  _ = add(a, backup_of(b))
  click_each(b, "Correct interview 1;Remove mullah;Save changes")
  (before, file) = (saved(a), backup_of(b))
  expect preview(a, file) == "1 already here, 1 different"
  expect a.texts(css(".version > *")) == [
    "Your interview 2", "Jan 4, 2027 · Money · Dandora · by B", "ganji, dooh, mullah",
    "Their version", "Jan 4, 2027 · Money · Dandora · by B", "ganji, dooh",
  ]
  click_each(
    a,
    "Take their version of interview 2;Take their version of interview 2;Add to my study",
  )
  expect saved(a) == before
  _ = preview(a, file)
  click_each(a, "Take their version of interview 2;Add to my study")
  expect records(a) == "3 B doh, [chapaa]; 2 B ganji, dooh; 1 A doh, ganji"
  expect scores(a) == "doh 0.67; ganji 0.50; dooh 0.17; chapaa 0.00"

  click_each(a, "Records;Delete interview 3;Delete")
  a.reload()
  expect add(a, file) == "1 already here, 1 deleted here"
  expect records(a) == "2 B ganji, dooh; 1 A doh, ganji"
  _ = preview(a, file)
  click_each(a, "Bring back their interview 2;Add to my study")
  expect records(a) == "4 B doh, [chapaa]; 2 B ganji, dooh; 1 A doh, ganji"
}

test "their version can't be ticked while that interview is being corrected" {
  set_time_limit(120s)
  (a, b) = two_phones()
  _ = add(a, backup_of(b))
  click_each(b, "Correct interview 1;Remove mullah;Save changes")
  a.click("Correct interview 2")
  expect preview(a, backup_of(b)) == "1 already here, 1 different"
  expect a.is_disabled("Take their version of interview 2")
  expect a.is_visible("Interview 2 is on your pad. Finish or discard that first.")
}

test "the pad keeps its number and words, and their unfinished interview stays out" {
  set_time_limit(120s)
  (a, b) = two_phones()
  for (tab, word) in [(a, "mbesha"), (b, "soo")] {
    start(tab, "Kibera")
    type_words(tab, word)
  }

  expect add(a, backup_of(b)) == "2 new, 1 unfinished"
  a.click("Pad")
  expect a.is_visible("Interview 2 · Kibera") and spoken(a) == ["mbesha"]
  a.click("Finish interview")
  expect records(a) == "4 B doh, [chapaa]; 3 B ganji, dooh, mullah; 2 A mbesha; 1 A doh, ganji"
  a.click("Pad")
  expect a.value("Interviewer") == "A"
}

test "the sample offers no adding, and neither its backup nor a damaged file can be added" {
  tab = open_tab("/#records")
  (file, refusal) = each(
    (backup_of(tab), "That’s a backup of the made-up sample, so it can’t be added to your study."),
    (older_backup[..200], "That file isn’t a backup from this page, or it’s damaged."),
  )
  expect not tab.is_visible("Add a backup")
  tab.click("Go to my own study")
  expect tab.is_visible("Add a backup") and preview(tab, file) == ""
  expect tab.is_visible(refusal) and not tab.is_visible("Add to my study") and not has_saved(tab)
}

test "an addition that can't be saved says so, and stays on the page" {
  tab = open_phone("A")
  tab.set_storage_full(true)
  _ = add(tab, older_backup)
  expect tab.is_visible("The backup is added, but couldn’t be saved here. Keep its file.")
  expect not tab.is_visible("Added 2 interviews.") and records(tab) == "2  doh; 1  doh"
  expect tab.screen().contains("Your latest changes aren’t saved.") and not has_saved(tab)
}

test "if another tab saves during the preview, nothing is added, and the preview starts again" {
  set_time_limit(120s)
  (a, b) = two_phones()
  _ = add(a, backup_of(b))
  click_each(b, "Correct interview 1;Remove mullah;Save changes")
  _ = preview(a, backup_of(b))
  a.click("Take their version of interview 2")
  corrected = saved(a).replace("mullah", "mula").replace("chapaa", "chapa")
  a.store(:unsent, "study", corrected, is_heard: each(false, true))
  a.click("Add to my study")
  expect a.is_visible(
    "Another tab had changed the study, so this one caught up instead of adding the backup."
  )
  expect saved(a) == corrected and counts(a) == "2 different"
  expect not a.is_checked("Take their version of interview 2")
}

test "a tab that was behind catches up before it previews" {
  (a, b) = (open_phone("A"), open_phone("B"))
  restore(b, older_backup)
  a.store(:unsent, "study", saved(b), is_heard: false)
  expect preview(a, older_backup) == "2 already here"
}
