# Slang Listing Interviews

An interviewer's pad for the Sheng words that people name aloud for money, friends or buses. It finds which words come to mind first, where neighborhoods differ, and whether more interviews are worth doing.

It runs in the browser with no server, and opens offline after the first visit. It's written in Stet, whose pages are experimental, and has been tried only in Chromium.

## Using it

It opens on a sample study, whose interviews are invented. **Go to my own study** leaves that behind. Each tab chooses for itself, and keeps its choice through a reload. A new tab opens on the latest choice made in any tab. Nothing that you do in one tab changes which study another records into.

| Screen | What it's for |
|-|-|
| Pad | Tap or type each word as it's spoken. For one that you suggested, switch to **I suggested it**, end it with `?`, or press its bulb afterward. Drag a word to change its place. The latest entry shows by the word box. Whatever you clicked last, typing goes to the word box, unless you're in a dialog or another box. Tab, Enter and Space work the buttons. |
| Words | Each word's score, how early it comes, and the interviews behind it. Pick a word to rename it. |
| Spellings | Merge the proposed variants or any others, keep them apart, or unmerge them. Free a word's old name. |
| Places | Each neighborhood's signature words, with their full rule a tap away, two side by side, and a grid of them all. |
| Growth | The new words from each interview, an estimate for ten more, and where to go next. It takes interviews by date, and by number within a day. |
| Records | Correct or delete an interview, filter by interviewer, export CSV, back up or restore the study, and add a colleague's backup to it. |

**I suggested it** stays on until you switch back or that interview ends, and the next one starts on **They said it**. The switch is saved with the study, so it holds through a reload, in other tabs and in a backup. Undo, Redo and Restore leave it as it is, so long as the same interview stays on the pad.

Undo takes back the last 50 changes, until the page is reloaded, you switch studies, or another tab saves the same study. A study is kept only in its browser, which has room for about 5 MB, so back it up.

If the browser won't save, a warning stays until it will. Meanwhile the changes are on the page and in any backup that you make, but a reload loses them, so the browser asks first. If another tab saves meanwhile, they can't be saved over its work, and only a backup keeps them.

If a saved study can't be read, a warning offers its text as a file, exactly as it was stored. The warning stays through changes, restores and reloads, until you discard that text and confirm. Each such text has a warning of its own. You can go on interviewing meanwhile, and Back up says that its file doesn't have the unreadable study. Nothing is saved over the text unless there's room to keep a copy, so one that fills half the storage has to be downloaded and discarded before new work can be saved. A study with a field that the page doesn't know, at any depth, is unreadable too, and Restore and Add a backup refuse such a backup as damaged. That includes one from a later version that has added a field. If an earlier version opened such a study and saved over it, the text that it set aside is offered too.

## Renaming a word

Pick a word on Words, change its name in the box, and press **Rename**. It then goes by that name throughout its topic: in every neighborhood, on every screen of results, on the pad's tiles and in the word column of both CSVs. Interviews keep what was written, and typing any name that the word has had counts as that word. You can rename it again, also back to its first name, and one Undo takes a rename back.

The name is tidied as a typed word is, and shown in small letters.

| If the name | Then |
|-|-|
| Is the present one, but for capitals, extra spaces or the kind of apostrophe | Nothing changes. |
| Is blank, or ends in a question mark | It's refused, with the reason. |
| Is a spelling that was merged into this word | That merge turns round, and can still be unmerged. |
| Is another word in the topic's interviews, or on the pad | The page asks whether to merge the two. They can be unmerged on Spellings. |
| Is a word that you keep apart from this one | It's refused, until you reconsider the pair. |
| Counts as another word, as its merged spelling or its old name | It's refused. But an old name that no interview, merge or kept-apart pair uses can pass to another word, so that a slip can be put right. It goes alone, as a freed name does. |

**Old names.** Spellings lists each old name that it doesn't show as a merge, with the word that it counts as. Press **Free**, and that spelling stands by itself, in old and new interviews. No other spelling changes the word that it counts as, even one that was merged into the freed name. A kept-apart pair that used the name stays with the word, as Spellings already shows it, so the freed spelling is kept apart from nothing. One Undo takes a freeing back. Like an unmerge, it isn't offered to colleagues.

## Working as a team

In your own study, **Add a backup** on Records brings in a colleague's interviews. A backup of the sample, or a damaged file, is refused. Nothing changes until you confirm the preview, and one Undo takes it all back.

| The preview counts | What becomes of them |
|-|-|
| New | They come exactly as recorded, and take your next unused numbers in the backup's order. Your pad keeps its number. |
| Already here | Nothing. |
| Different | The details, spellings, order or marks differ, and both versions are shown. Yours stays unless you tick theirs, which then takes your number. You can't tick it while that interview is on your pad. |
| Deleted here | They stay out unless you tick them, and then come as new ones do. |
| Unfinished | The one on their pad isn't added. |

An interview that the backup lacks stays here.

**The same interview** stays the same through corrections, restores and additions, in any browser. Two that were recorded separately are two, however alike. An unfinished interview with no words becomes a separate interview wherever it's restored, and one with words stays the same interview. Either way, Restore says that it's on the pad. There are three limits, the last two about the time before backups could be added:
- If you restore an unfinished interview that has words, and use it for another volunteer, the two count as versions of one interview, even if you removed those words. So discard it, and start a new one.
- Two interviews from back then are the same just if their numbers, details and entries were equal when this version first read them. So one that had been corrected on only one phone counts as two, and two that were alike in all of that count as one.
- Deletions from back then aren't remembered, so such an interview comes back as new.

Have everyone open this version before you swap backups. An earlier one drops what tells interviews apart, if it restores a newer backup. One from before renames shows a rename as a merge, with the same results, and saves it as one. An older study also grows by about 45 bytes an interview when it's next saved.

**Spellings.** Nothing merges by itself. The preview lists the backup's merges and kept-apart pairs that would change something here, unticked. Ticked merges are made in the backup's order, and each joins the words that its two spellings count as by then. Each can be unmerged like any other. Ticked pairs follow. Your decisions win: a merge that would join a pair that you keep apart is left out, as is a pair that's one word here, and the page says which.

**Renames.** A backup's renames are listed there too, unticked, if they'd change the name of a word that's in your study or the backup. A word has one line, however often it was renamed, and ticking it brings all its old names along. Ticked renames are made first, as if you'd made them. The line says if it would merge words of yours. It's left out if that would join a pair that you keep apart, or if the name counts as another word here, even as an unused old name. A merge or a pair that they decided after a rename may go by the new name, so tick the rename with it.

**Who recorded it.** An interview may name its interviewer. A new one suggests the interviewer and neighborhood of the last one that was recorded here, and never those of an added one. The interviews CSV ends with interviewer and original_number, which is the number that the interview had where it was recorded.

## The score

A word's score is Smith's salience, averaged over a topic's finished interviews. In a list of `length` different words, the one at `position` earns `(length − position + 1) / length`. A word that's missing or prompted earns nothing.

A prompt that came *before* a word holds a position, since what follows a hint wasn't first to mind. A prompt that came *after* it isn't part of its length, which would make it look earlier than it was. So if the prompts are all at the end, the scores are the textbook ones for the volunteer's own list.

## Signature words

A neighborhood's signature word was named by two or more people there, and scores at least 0.1 more than in all other places together. It also scores higher there than in each other neighborhood where two or more people named it, so a tie gives it to neither.

It's *firm* if a larger share named it there than in all other places together, and Fisher's exact test gives that split a chance below 1%. The rest are labelled "Could be chance". Three at most are shown: firm ones first, and within each kind the widest gap first.

## The rules, and what's proved

**Prompted words never raise a score.** It's proved, in any study with any merges, that adding a prompt or marking an entry as prompted raises no score in the ranking, for any topic or neighborhood. Wherever a prompt is in its list, no word scores more than it would without it. A word that the interviewer brought up scores nothing in that interview, even if the volunteer says it back. Nor does it count there as named or said first, or in the average position, the chart of positions or the growth curve. A prompt can lower a score, so another word may move up the table.

**Once you switch to "I suggested it", that interview's next words are prompts until you switch back.** It's proved that a word is added as a prompt just if the switch is on or it was typed with a question mark, that no other edit moves the switch while its interview is on the pad, and that it's off whenever the pad is empty. It's only tested that the switch lasts through a reload, Undo and Restore.

**A word counts once per interview, at its earliest position, even after variants merge.** It's proved that merges are applied before scoring and keep the order and the marks, and that adding or removing a repeat, in any of its merged spellings, leaves the whole ranking the same. The positions and repeats that are worked out for the pad and the CSV are the ones that are scored. Each finished interview is scored once, a word's points are the sum of its interviews', and the ranking has each word once, in order of points. On the growth curve a word is new just once, in the first interview where a volunteer thought of it.

**Any merge can be undone exactly.** It's proved that a merge on Spellings and then its unmerge give back the identical study, and that undoing an older merge keeps all the others. Neither touches an interview or another topic, and merges can't go round in a circle. If a rename made the merge or turned it round, that it comes apart exactly is only tested.

**Two spellings that count as one word can always be taken apart.** It's proved that a merged spelling or an old name counts as itself once it's unmerged or freed, and that freeing one changes what no other spelling counts as, and no interview or other topic. It's only tested that Spellings has a button for every such spelling, that a kept-apart pair stays with its words, and that a freeing isn't offered to colleagues.

**A renamed word goes by one name, and renaming it changes nothing in another topic.** For a rename that you make on Words, it's proved that:
- Both names and every spelling of the word count as the new name, and the old name has no row in the topic's ranking, for any neighborhood.
- It changes no interview, and nothing in another topic.
- Every other spelling counts as it did, even if the new name was another word's old one.
- No other word in a finished interview is joined to the renamed word, unless the rename is reported as a merge.
- A name that's blank or ends in a question mark is never given. Any other is accepted, unless it counts as another word or is kept apart from this one. A refusal changes nothing.

It's only tested that a taken or kept-apart name is refused, that the page asks before merging, and that the other screens, the tiles and the CSVs show the new name. That an unused old name is allowed to pass is only tested too.

**Original spellings are kept.** It's proved that adding, marking, removing or moving an entry leaves the others as they were and in order, and respells none. Finishing or deleting an interview leaves every other as it was, and no other edit touches a finished one, apart from taking a backup's version of it. Undo and a restore aren't covered, since they replace the whole study. No two finished interviews have one number, and no two entries in an interview have one id.

**An interview counts once in your study, and none is lost by being mistaken for another.** An interview is known by its original number and a random stamp that it gets as it's started. It's proved that no two finished interviews share both, and that no correction changes either. It's proved that adding a backup brings in just the finished interviews that aren't here, in order, as recorded and with the next unused numbers, and that one which you deleted stays out unless you tick it. It's proved that restoring gives an unfinished interview with no words a new stamp, and changes nothing else in the backup's study but the switch. A restore forgets the deletions that were made since its backup. It's only tested that separate interviews get different stamps, which rests on 96 random bits, and that copies of an older interview get the same one.

**Adding a backup with nothing ticked leaves your interviews, your pad and your decisions about spellings exactly as they were.** That's proved. It's also proved that no tick changes your pad, renumbers an interview, splits a word or joins a pair that you keep apart, and that an interview changes only if you tick it. What a ticked merge, rename or version does beyond that is only tested, and so is what the preview lists, counts and warns of.

**An older study keeps its words.** It's proved that stamping its interviews changes nothing else in them. It's proved that straightening the apostrophes in its merges touches no interview, and leaves together any two spellings that counted as one word. That it joins no others, keeps pairs apart, and is done whenever a study is read is only tested.

**Each interview is in exactly one place.** That's proved, and so is that two interviews share a place just if their neighborhoods are the same spelling.

**No word is a signature word of two neighborhoods in one topic.** That's proved. Which words a place gets, their order and their labels are only tested.

**Saved fieldwork is never lost without your agreeing, even if the page can't read it.** It's proved that the page's Discard removes an unreadable text only after a question was answered with yes. The rest is only tested.

**Where the proofs stop.** Apart from the one about Discard, they cover the calculations and edits in rules/, and not the screens. So it's only tested that a button makes the right edit to the right interview, and that a screen shows the result. Nor do they rule out a step that stops with an error, as when a number that was edited by hand overflows.

**Checked at run time:** a backup or a saved study is refused as it's read, if it has an unknown field, repeats a number, an id or an interview, has a pad that gives one interview another's number, has a finished interview numbered past its counter, has the switch on with nothing on the pad, or has merges that go round in a circle. Starting an interview checks that no finished one has its number and stamp, and restoring checks that its new stamp isn't in the backup.

**Only tested:**
- That the formula agrees with Smith's, and that a score is the average. Generated studies are compared with a plain version in rules/model.tests.
- How typed text is tidied, when its `?` makes it a prompt, and which texts are one spelling.
- The signature words' rule. Drawn studies are compared with a plain version in rules/signature.tests.
- Swapping backups. Three phones that record, correct, delete, restore and add at random are compared with a plain version in rules/team.tests. rules/decisions.tests does the same for ticked merges and pairs, and rules/their_renames.tests tries a backup's renames after random work on both sides.
- That Growth uses the order by date, which is itself proved, and what a new interview suggests.
- The proposals, gaps and stars, and the growth estimate and its verdict.
- Saving, saves that fail, noticing an unknown field, opening what earlier versions wrote, keeping and offering an unreadable study, two tabs at once and which study each is on, files, Undo, and keeping the sample apart.
- All that the screens do and show.

Opening offline, speed in a large study, an unreadable text of 3 MB, and looking at the date when a phone wakes were only tried by hand.

## Choices where the brief is silent

- An interview is one volunteer on one topic, and counts once it's finished. One with no words counts too, after a question.
- A new interview is dated today, unless you choose another day.
- Capitals, extra spaces and the kind of apostrophe (', ’, ‘ or ʼ) don't make a different spelling or neighborhood.
- An older study may have merges of spellings with ‘ or ʼ. As it's read, its merges are made again in order. Each joins the words that its two spellings count as by then, so a word may take another of its spellings as its name, and a merge that would join a word to itself is dropped. Pairs kept apart stay apart, unless they're now one word.
- A neighborhood goes by the name in its first interview, on Places and in the interviews CSV. That sheet's column neighborhood_as_typed has what was typed.
- Merges belong to one topic. A tapped tile records the spelling that's on the tile.
- A rename doesn't respell any interview, so Records, the spelling column and the word box's suggestions still have what was written. A rename that's also a merge is listed on Spellings as a merge. Unmerging that gives back two words, one of them under the old name.
- A name that you've renamed away from goes on counting as that word, unless you undo the rename, free the name, or it passes to another word.
- Variants are proposed if they sound alike by a few rough rules, or are one slip apart in a word of five sounds or more. Two spellings that both have digits look alike only if they have the same digits in the same order. That goes by every spelling that's been merged into a word too. Nothing merges by itself, and any two words can be merged by hand.
- A ★ is Fisher's exact test at 5%, on how many named the word. It isn't corrected for the number of words.
- Growth counts only words that volunteers thought of. The next interview's new words are estimated from those that just one person named (Good–Turing). From six interviews on, it's *still growing* at 1 or more, and has *leveled off* below 0.25 if the last five brought one new word at most.
- A sample that can't be read starts afresh, with no warning, since it isn't fieldwork.
- A tab that slept through another's save makes no change, not even a new word. It catches up, and says what it left undone. A backup or an export catches up first, and so does the switch, if the same interview is still on the pad.
- Restoring a backup replaces your study, unless it's a backup of the sample, which replaces only the sample. The tab then shows the restored study, and such a switch counts as a choice. The deletions that are remembered, and which interviews were recorded here, are then the backup's.
- A deletion keeps only the interview's original number and stamp, and none of its details or words. It doesn't travel to colleagues, so each has to delete a withdrawn volunteer's interview.
- An interview that's unfinished on your pad, and finished in a backup, isn't added a second time. It counts as already here or different.
- A correction that's open on a colleague's pad isn't counted as unfinished, and its saved version is the one used. Nor is a pair listed that they kept apart and have since merged.
- Ticking their version is like making that correction yourself, so it can change which interview a neighborhood takes its name from.
- If another tab saves while a preview is open, confirming adds nothing. The page says so, and the preview starts again, unticked.

## Known limits

- If a colleague renames a word back and then gives the dropped name to another word, their rename back isn't listed, and the one line that is listed would merge two of your words, as its warning says.
- On a touch screen, a tap within about 0.35 s of one on the next tile, with both close to the shared edge, is taken for a double tap and dropped with no warning.
- With lists of 25 words, a gap of exactly 0.1 can fail to make a signature word.

## Working on it

    stet run --watch    # serves the page, and needs Node 22.15 or later
    stet test           # some of the page tests need Chromium
    stet prove
    stet release        # writes the site to site/dist, which works in any folder

In site/src, rules/ has the rules and their claims, with no state or views. Start at recall.stet, which defines the score. recall_laws.stet has its laws for one interview, and study_laws.stet carries them to a whole study. contrast_laws.stet has the one for signature words. renaming.stet renames a word, and merges.stet keeps that with the merges and frees old names. addition.stet and decisions.stet add a backup. notebook.stet has the state, screens/ has a file for each screen, and the other folders have their parts.

The tables, reordering, undo, comboboxes, dialogs, menus, toasts, tooltips, shortcuts and file button are Stet's own. Three parts that might have fit were left. The screens are links and not tabs, so that Back works. The spoken list isn't a MultiSelect, since it has to keep repeats and be reordered. The preview doesn't use diff_view, which is for documents and lines of code, since each version is two lines that are best read whole. Stet has no part for charts, so those are drawn here.
