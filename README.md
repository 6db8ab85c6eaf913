# Slang Listing Interviews

This page is an interviewer's pad for the Sheng words that people name aloud for money, friends or buses. It finds which words come to mind first, where neighborhoods differ, and whether more interviews are worth doing.

To open it, run `stet run` in this folder, which needs Node 22.15 or later, and go to http://127.0.0.1:8080. The page keeps your study in the browser, with no server, and opens offline after the first visit. It's written in Stet, whose pages are experimental, and has been tried only in Chromium.

## From interviews to scores

1. The page opens on a sample study, whose interviews are invented. Press **Go to my own study**.
2. Leave the topic on **Money**, type `Kibera` as the neighborhood, and press **Start interview**.
3. Type `doh`, `ganji` and `chapaa?`, and press Enter after each. The question mark makes chapaa a *prompt*, which is a word that you suggested. Press **Finish interview**.
4. Record a second interview in `Dandora`, with `ganji`, `dooh` and `mullah`.
5. Open **Words**, which has the scores before merging in the table below.
6. Open **Spellings**, which proposes that doh and dooh are one word. Press **Merge into doh**, and look at Words again.

| Word | Before merging | After merging |
|-|-|-|
| ganji | 0.75 | 0.75 |
| doh | 0.50 | 0.83 |
| dooh | 0.33 | It counts as doh. |
| mullah | 0.17 | 0.17 |
| chapaa | 0.00 | 0.00 |

A score of 1 means that everyone said the word first. Doh now leads, since it came first in one interview and second in the other. Chapaa scores nothing, since you suggested it. Pressing **Unmerge** on Spellings gives the first scores again.

**Places** compares neighborhoods, and **Growth** shows whether interviews still bring new words. On **Records** you can correct or delete an interview, filter by interviewer, export CSV, restore a backup or add a colleague's. Press **Back up** there after each day's work, since nothing else has a copy of your study.

## What's proved, and what's only tested

A proof covers every study, and a test covers only the cases that it tries.

| Subject | This is proved | This is only tested |
|-|-|-|
| Prompts | A prompt never raises a score. A word is added as one just if the switch is on or it had a question mark. No other edit moves the switch during an interview. | The question mark is noticed, and the switch lasts through a reload, Undo and Restore. |
| Scores | A word counts once per interview, at its earliest position, even after merges. Words are ranked by the sum of their points. | The formula is Smith's, and a score is the average. |
| Interviews | An edit respells no entry, and changes no other interview. | Undo and Restore bring back the right study. |
| Merges | A merge on Spellings can be undone exactly, and touches no interview or other topic. | The right variants are proposed, and a merge that a rename made or turned round comes apart exactly. |
| Renames | A word that you rename has one name, and no other spelling changes its word. Joining it to a finished interview's word is reported as a merge. | A taken or kept-apart name is refused, an unused old name can pass on, and the page asks before merging. |
| Old names | A freed name stands by itself, and no other spelling changes its word. | Each has a button, and a kept-apart pair stays with its words. |
| Colleagues | An interview counts once. A backup brings all its new interviews, and changes nothing of yours unless you tick it. No tick splits a word or joins a kept-apart pair. | Separate interviews get different stamps, the preview is right, and a tick does what it says. |
| Places | Each interview is in exactly one place, and no word is a signature word of two in one topic. | The signature words, their order and labels, and the stars are right. |
| Growth | A word is new just once, and sorting by date puts interviews in order. | The screen uses that order, and its estimate and verdict are right. |
| Saving | Discard removes an unreadable study only after you say yes. | Saves, failed saves, files, several tabs and the sample follow their rules. |
| Older studies | Stamping changes nothing else in an interview, and straightening apostrophes splits no word. | They open with the right results. |

Apart from the one about Discard, the proofs cover the calculations and edits, and not the screens. So it's only tested that a button makes the right edit, that a screen shows the result, and that typed text is tidied as it should be. Nor do the proofs rule out a step that stops with an error, as when a number that was edited by hand overflows.

Some things are checked as the page runs. A damaged study is refused as it's read, and the stamp that a started or restored interview gets is checked against those in use. Opening offline, speed in a large study, an unreadable text of 3 MB, and looking at the date when a phone wakes were only tried by hand. Touch was only emulated.

## The rules

### Recording

- An interview is one volunteer on one topic, and counts once it's finished. One with no words counts too, after a question.
- A new interview is dated today, unless you choose another day. It may name its interviewer. It suggests the interviewer and neighborhood of the last one that was recorded here, and never those of an added one.
- You tap or type each word as it's spoken, and can drag it to another place. A tile records the spelling that's on it. The latest entry shows by the word box.
- Whatever you clicked last, typing goes to the word box, unless you're in a dialog or another box. Tab, Enter and Space work the buttons.
- To mark a prompt, switch to **I suggested it**, end the word with `?`, or press its bulb afterward.
- The switch stays on until you switch back or that interview ends, and the next one starts on **They said it**. It's saved with the study, so it holds through a reload, in other tabs and in a backup. Undo, Redo and Restore leave it as it is, so long as the same interview stays on the pad.
- Original spellings are kept. Adding, marking, removing or moving an entry leaves the others as they were and in order. A finished interview changes only if you correct it, delete it or take a backup's version of it, or if Undo or Restore replaces the whole study. No two finished interviews have one number, and no two entries in an interview have one id.
- Capitals, extra spaces and the kind of apostrophe (', ’, ‘ or ʼ) don't make a different spelling or neighborhood.

### Scores

A word's score is Smith's salience, averaged over a topic's finished interviews. In a list of `length` different words, the one at `position` earns `(length − position + 1) / length`, and a word that's missing earns nothing. Words shows each word once, in order of score, with how early it comes and the interviews behind it.

- A word counts once per interview, at its earliest position, in any of its merged spellings. So a repeat never changes the ranking. The pad and the CSV show the positions and repeats that are scored.
- A word that you brought up earns nothing in that interview, even if the volunteer says it back. Nor does it count there as named or said first, or in the average position, the chart of positions or the growth curve.
- A prompt that came *before* a word holds a position, since what follows a hint wasn't first to mind. A prompt that came *after* it isn't part of its length, which would make it look earlier than it was. So if the prompts are all at the end, the scores are the textbook ones for the volunteer's own list.
- Wherever a prompt is, no word scores more than it would without it, for any topic or neighborhood. A prompt can lower a score, so another word may move up the table.

### Merging spellings

- Nothing merges by itself. You can merge a proposed pair or keep it apart, and any two words can be merged by hand.
- Variants are proposed if they sound alike by a few rough rules, or are one slip apart in a word of five sounds or more. Two spellings that both have digits look alike only if they have the same digits in the same order. That goes by every spelling that's been merged into a word too.
- Merges, renames and old names belong to one topic, and never change an interview. So Records, the CSV's spelling column and the word box's suggestions keep what was written.
- Any merge can be undone exactly, and undoing an older one keeps all the others. Merges can't go round in a circle.

### Renaming a word

Pick a word on Words, change its name in the box, and press **Rename**. The name is tidied as a typed word is, and shown in small letters. The word then goes by it throughout its topic: in every neighborhood, on every screen of results, on the pad's tiles and in the word column of both CSVs. Every other spelling counts as it did. You can rename it again, also back to its first name.

| If the name | Then |
|-|-|
| Is the present one, but for capitals, extra spaces or the kind of apostrophe | Nothing changes. |
| Is blank, or ends in a question mark | It's refused, with the reason. |
| Is a spelling that was merged into this word | That merge turns round, and can still be unmerged. |
| Is another word in the topic's interviews, or on the pad | The page asks whether to merge the two. Spellings lists that as a merge, and unmerging it gives back two words, one under the old name. |
| Is a word that you keep apart from this one | It's refused, until you reconsider the pair. |
| Counts as another word, as its merged spelling or its old name | It's refused. But an old name that no interview, merge or kept-apart pair uses can pass to another word, so that a slip can be put right. It goes alone, as a freed name does. |

Any other name is accepted, and a refusal changes nothing.

An old name goes on counting as its word, unless you undo the rename, free the name, or it passes to another word. Spellings lists each one that it doesn't show as a merge, with the word that it counts as. Press **Free**, and that spelling stands by itself, in old and new interviews. No other spelling changes its word, even one that was merged into the freed name. A kept-apart pair that used the name stays with the word, so the freed spelling is kept apart from nothing.

### Places and Growth

- Places shows each neighborhood's signature words, with their full rule a tap away, two neighborhoods side by side, and a grid of them all.
- Two interviews share a place just if their neighborhoods are the same spelling. A neighborhood goes by the name in its first interview, on Places and in the interviews CSV.
- A *signature word* was named by two or more people there, and scores at least 0.1 more than in all other places together. It also scores higher there than in each other neighborhood where two or more people named it, so a tie gives it to neither.
- It's *firm* if a larger share named it there than in all other places together, and Fisher's exact test gives that split a chance below 1%. The rest are labelled "Could be chance". Three at most are shown: firm ones first, and within each kind the widest gap first.
- A ★ is Fisher's exact test at 5%, on how many named the word. It isn't corrected for the number of words.
- Growth shows each interview's new words, an estimate for ten more, and where to go next. It takes interviews by date, and by number within a day. A word is new just once, in the first interview where a volunteer thought of it.
- The next interview's new words are estimated from those that just one person named (Good–Turing). From six interviews on, a topic is *still growing* at 1 or more, and has *leveled off* below 0.25 if the last five brought one new word at most.

### Saving, Undo and tabs

- A study is kept only in its browser, which has room for about 5 MB. The sample is kept apart from it.
- Undo takes back the last 50 changes, until the page is reloaded, you switch studies, or another tab saves the same study. A rename, a freeing and the adding of a backup are each one change.
- Each tab chooses between the sample and your study for itself, and keeps its choice through a reload. Nothing that you do in one tab changes which study another records into. A new tab opens on the latest choice made in any tab.
- A tab that slept through another's save makes no change, not even a new word. It catches up, and says what it left undone. A backup or an export catches up first, and so does the switch, if the same interview is still on the pad.
- If the browser won't save, a warning stays until it will. Meanwhile the changes are on the page and in any backup that you make, but a reload loses them, so the browser asks first. If another tab saves meanwhile, they can't be saved over its work, and only a backup keeps them.

### Restoring and exporting

- Restoring a backup replaces your study, unless it's a backup of the sample, which replaces only the sample. The tab then shows the restored study, and such a switch counts as a choice. The deletions that are remembered, and which interviews were recorded here, are then the backup's.
- Restore says if an unfinished interview is on the pad. One with no words becomes a separate interview wherever it's restored, and one with words stays the same interview.
- The interviews CSV ends with neighborhood_as_typed, interviewer and original_number, which is the number that the interview had where it was recorded.

### Damaged studies

A saved study or a backup can't be read if it's malformed, or has a field that the page doesn't know, at any depth. Nor can it if it repeats a number, an entry's id or an interview, has a pad that gives one interview another's number, has a finished interview numbered past its counter, has the switch on with nothing on the pad, or has merges that go round in a circle. Restore and Add a backup refuse such a file as damaged.

- Saved fieldwork is never lost without your agreeing. Each saved study that can't be read has a warning of its own, which offers its text as a file, exactly as it was stored. The warning stays through changes, restores and reloads, until you discard that text and confirm.
- You can go on interviewing meanwhile, and Back up says that its file doesn't have the unreadable study.
- Nothing is saved over the text unless there's room to keep a copy. So one that fills half the storage has to be downloaded and discarded before new work can be saved.
- A sample that can't be read starts afresh, with no warning, since it isn't fieldwork.

### Adding a colleague's backup

In your own study, **Add a backup** on Records brings in a colleague's interviews. A backup of the sample is refused. Nothing changes until you confirm the preview. If another tab saves while it's open, confirming adds nothing: the page says so, and the preview starts again, unticked.

An interview is known by its original number and a stamp of 96 random bits, which it gets as it's started. So it stays the same through corrections, restores and additions, in any browser, and counts once in your study. Two that were recorded separately are two, however alike.

| The preview counts | What becomes of them |
|-|-|
| New | They come exactly as recorded, and take your next unused numbers in the backup's order. |
| Already here | Nothing happens to them. |
| Different | The details, spellings, order or marks differ, and both versions are shown. Yours stays unless you tick theirs, which then takes your number. That's like making the correction yourself, so it can change which interview a neighborhood takes its name from. You can't tick it while that interview is on your pad. |
| Deleted here | They stay out unless you tick them, and then come as new ones do. |
| Unfinished | The one on their pad isn't added. A correction on their pad isn't counted here, and its saved version is the one used. |

- With nothing ticked, your interviews and your decisions about spellings stay exactly as they were. No tick changes your pad or its number, renumbers an interview or splits a word. An interview that the backup lacks stays here.
- An interview that's unfinished on your pad, and finished in the backup, counts as already here or different, and isn't added a second time.
- A deletion keeps only the interview's original number and stamp, and none of its details or words. It doesn't travel to colleagues, so each has to delete a withdrawn volunteer's interview.
- The preview lists the backup's renames, merges and kept-apart pairs that would change something here, unticked. It doesn't list an unmerge, a freeing, or a pair that they kept apart and have since merged.
- A rename is listed if it would change the name of a word that's in your study or the backup. A word has one line, however often it was renamed, and ticking it brings all its old names along. The line says if it would merge words of yours.
- Ticked renames are made first, as if you'd made them. Ticked merges follow in the backup's order, and each joins the words that its two spellings count as by then, and can be unmerged like any other. Ticked pairs come last.
- Your decisions win, and the page says what it left out. That's any merge or rename that would join a pair that you keep apart, any pair that's one word here, and any rename whose name counts as another word here, even as an unused old name.

## Older versions

What an earlier version saved or backed up still opens. But have everyone open this version before you swap backups.

- A study from before backups could be added has no stamps. Its interviews get them as it's read, and it grows by about 45 bytes an interview when it's next saved. Two such interviews are the same just if their numbers, details and entries were equal when they were stamped. So one that had been corrected on only one phone counts as two, and two that were alike in all of that count as one.
- Deletions from back then aren't remembered, so such an interview comes back as new.
- A study may have merges from when ‘ and ʼ weren't apostrophes. As it's read, its merges are made again in order. Each joins the words that its two spellings count as by then, so a word may take another of its spellings as its name, and a merge that would join a word to itself is dropped. Spellings that were one word still are, no others are joined, and pairs kept apart stay apart, unless they're now one word.
- If an earlier version opened a study with an unknown field and saved over it, the text that it set aside is offered as an unreadable study.
- A version from before stamps drops them if it restores a newer backup. One from before renames shows a rename as a merge, with the same results, and saves it as one.
- This version can't read a study or a backup from a later one that has added a field, and treats it as damaged.

## Known limits

- A comma or a stray mark is part of a typed word, so "doh, ganji", "doh." and "ganji?!" each score as a new word of the volunteer's own, which Spellings may not propose to merge.
- A real interview that you record in the sample can't be moved to your own study, and has to be typed again.
- Restoring an earlier backup brings back the interviews that you've deleted since, even a withdrawn volunteer's, and its question doesn't warn of that.
- Restore refuses an unreadable study's text even once it's mended, unless you wrap it as `{"slang_listing_study": …}`.
- Save details overwrites, with no warning, any details that another tab changed while the form was open.
- Records' filter lists a neighborhood once for each way that it was typed, such as Kibera and kibera.
- If you restore an unfinished interview that has words, and use it for another volunteer, the two count as versions of one interview, even if you removed those words. So discard it, and start a new one.
- If a colleague renames a word back and then gives the dropped name to another word, their rename back isn't listed, and the one line that is listed would merge two of your words, as its warning says.
- A merge or a pair that a colleague decided after a rename may go by the new name, and the preview doesn't say so, so tick the rename with it.
- A ticked rename gives no warning if it joins a word that only your colleague has to one of yours, and leaves an old name to free where you might look for a merge to undo.
- The preview doesn't point out likely doubles, so your own interviews count as new if an earlier version has dropped their stamps.
- On a touch screen, a tap within about 0.35 s of one on the next tile, with both close to the shared edge, is taken for a double tap and dropped with no warning.
- With lists of 25 words, a gap of exactly 0.1 can fail to make a signature word.
- With thousands of interviews, a rename or opening Places can take a few seconds.

## Working on it

    stet run --watch    # serves the page, and rebuilds it as you edit
    stet test           # some of the page tests need Chromium
    stet prove
    stet release        # writes the site to site/dist, which works in any folder

The code is in site/src, and app.stet is the page. screens/ has a file for each screen, parts/ has what they share, and pad/, words/, spellings/, places/, growth/ and records/ have each screen's own pieces.

rules/ has the rules and their claims, with no state or views.

| In rules/ | What it does |
|-|-|
| recall.stet, ranking.stet | They define the score, for one interview and then for many. Start here. |
| interview.stet, spelling.stet | They hold one interview, and say which texts are one spelling. |
| study.stet, study/ | They hold all that's saved. The parts in study/ are for the pad, spellings, kept-apart pairs, a colleague's interviews and older studies. |
| merges.stet, renaming.stet | The first keeps each merge and rename as a link between two spellings. The second says which names are allowed. |
| addition.stet, decisions.stet | They add a backup's interviews, and its decisions about spellings. |
| variants.stet, familiar.stet, contrast.stet, saturation.stet | They work out the proposals, the tiles, Places and Growth. |
| study_files.stet, sample.stet | They read and write the files, and invent the sample. |
| The files that end in _laws.stet | They prove the rules about prompts, repeats and signature words. |

state/ has the state that the screens share. Its files import each other in one direction only, since a cycle would let one start before a file that it reads.

| In state/ | What it does |
|-|-|
| edits.stet | It has each edit that a screen can make. |
| changes.stet | It takes an edit, an Undo or a Redo past the guard, and has it saved. |
| stale_tab.stet | It catches up with other tabs, and is the guard against one that's behind. |
| notebook.stet, unreadable.stet | They keep the two saved studies, and the texts that can't be read. |
| history.stet, choice.stet, viewed.stet | They keep Undo's steps, this tab's choice of study, and the topic that's being looked at. |

Tests sit beside their code, and the page tests take their steps from steps.tests. Damaged studies are tested in state/unreadable.tests, and older ones in older_studies.tests. In rules/, model.tests, signature.tests, team.tests and decisions.tests compare the code with plain versions, which must stay separate from it.

The tables, reordering, undo, comboboxes, dialogs, menus, toasts, tooltips, shortcuts and file button are Stet's own. Three parts that might have fit were left. The screens are links and not tabs, so that Back works. The spoken list isn't a MultiSelect, since it has to keep repeats and be reordered. The preview doesn't use diff_view, which is for documents and lines of code, since each version is two lines that are best read whole. Stet has no part for charts, so those are drawn here.
