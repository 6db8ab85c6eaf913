# Reviews

The owner has settled all of these questions. README.md says how the page behaves today, and gives the bugs that remain under Known limits.

## 2027-01-08, at 4290b56

There are three bugs, and each needs a name that was first given to the wrong word. Everything below was seen on the page. Unless it says otherwise, it starts from TICKET.md's four interviews, under Money.

### What was tried

- Renaming again, back, to another word and to a starter tile. Odd names: capitals, accents, quotes, markup, a formula and emoji. A rename in one tab while another records, and one that can't be saved.
- About 19,000 random renames among merges, in the rules. Each study came back from its backup unchanged, and unmerging everything gave back as many words as it began with.
- Two browsers swapping backups between renames. Deleting, restoring and undoing that. Files that are cut short, repeat a number or have merges in a circle, none of which was added.
- Double clicks on Remove, Finish, Merge and Unmerge, far-off dates, and 300 random steps.
- The built page in Chromium, with 5,000 interviews, 1,727 words and 300 merges. Every row of the scores CSV matched a separate model, with prompts and repeats, and a merge and its unmerge gave the same file. A tap on a tile took 0.2 s, and the slowest step, a rename, 3 s.

### Bugs, worst first

**1. One word's old name starts counting as a different word, with no warning.**
- Input: rename doh to mbesha (a slip), then to dough, then back to doh. Rename mbeca to mbesha. Finish an interview in Dandora with just the typed word dough.
- Right: dough counts as doh, so doh 0.63, ganji 0.42 and mbesha 0.33. README.md says that any name a word has had counts as that word, unless that name passes to another. Only mbesha was passed on, and mbeca was never called dough.
- Seen: the pad says "dough counts as mbesha", and Words has mbesha 0.58, ganji 0.42 and doh 0.38. Spellings has nothing to unmerge.

**2. A colleague's rename back isn't listed, and the only line offered merges two different words.**
- Input: B restores A's study, and renames doh to mbesha (a slip). A adds B's backup and ticks that. B renames mbesha back to doh, and then mbeca to mbesha. A adds B's new backup.
- Right: "rename mbesha to doh" is listed, since the ticket lists a backup's renames that would change something here. It is listed for a backup that B makes between those two renames.
- Seen: the only line is "rename mbeca to mbesha", with its warning that it merges words. Ticking it leaves A with mbesha 0.67, ganji 0.50 and no doh, while B has ganji 0.56, doh 0.50 and mbesha 0.44.

**3. A slip can't be put right once the word has gone on to another new name.**
- Input: rename doh to mbesha (a slip), and then to dough. Rename mbeca to mbesha.
- Right: it's renamed. README.md says that an old name which no interview, merge or kept-apart pair uses can pass to another word, and none uses mbesha.
- Seen: "That name is taken, since mbesha counts as dough." Going back to doh first gets past that, and leads to bug 1.

### For the owner to decide

README.md gives or allows each of these, but they could hurt a study.

1. **Should there be a way to free an old name?** Rename mbeca to chapaa, rename it back, and reload. The chapaa tile is gone, and a volunteer's "chapaa, mbeca" counts as one word. Spellings says "Nothing is merged", so it can't be taken apart. The same goes for a colleague's interviews: after mbeca to mbesa and back, their mbesa counts as mbeca, and their keeping the two apart is left out.
2. **Should a ticked rename warn when it joins their word to yours?** A has only mbesha. B has only mbeca, and renames it to mbesha. If A ticks that while adding B's interviews, there's no warning and nothing to unmerge. If A adds them first and ticks it on a second go, there's both.
3. **Should a damaged field name count as unreadable?** With `interviews` changed to `intervievs` in the saved study, the page opens with no interviews and no warning, and saves the next one in their place. The old text stays in storage as "study.replaced", which the page doesn't offer. A backup with `is_prompted` misspelled is added with no warning, and its prompt scores: mbeca has 0.61 for 0.44.
4. **Should a merge bring along the rename that it goes by?** B renames mbeca to mbesha, and merges ganji into it. If A ticks only the merge, A's ganji is now called mbesha, and mbeca stays a separate word. The preview doesn't say so.
5. **Should Restore say that it brings back deleted interviews?** Delete interview 2, as for a volunteer who withdrew, and restore an earlier backup. It's back, and the question only warned of what would be removed.
6. **Should the preview point out likely doubles?** Three of a study's own interviews, with their stamps taken out as an earlier version would, count as "3 new".
7. **Should Records' filter go by a neighborhood's one name?** It lists Kibera and kibera as two, with one interview each, though Places and the CSV have one.

## 2027-01-08, at d5ca90c

This second review looked away from renames. There are three more bugs, of which the second and third are narrow. Everything below was seen on the released page in Chromium, with mouse, keyboard and emulated touch. The findings above weren't tried again, and the code hasn't changed since.

### What was tried

- Places and Growth, against a separate model in exact fractions. In 60 random studies with prompts and repeats, the signature words, their order and labels, the stars and Growth's three counts all matched. Lists with no words or only prompts, and gaps of exactly 0.1.
- Quick taps on tiles, completions, Merge, Remove and Finish at a phone's size. Dragging a word, Ctrl+Z in the word box and in a dialog, and Enter with the pointer over a completion.
- Opening offline, and killing the browser in the middle of an interview, which lost no word. Storage that's really full, a saved study cut short, and two tabs on one interview.
- Restoring and adding a backup that has an interview or a correction on its pad. Years of two and six digits, a time zone behind UTC, and punctuation in words.
- Adding 2,000 interviews and 300 decisions to 2,000, in 85 neighborhoods. No step of that took a second. Places then took 3 s, and a reload on it about 4 s.

### Bugs, worst first

**1. Two volunteers count as one interview, and only one of them can be kept.**
- Input: A starts a money interview in Kibera, and backs up before it has any words. B sets up her phone by restoring that file. On the pad that she finds, she changes the neighborhood to Dandora, and finishes with chapaa, mullah. A finishes her own with doh, ganji, and adds B's backup.
- Right: both can be kept, for chapaa 0.50, doh 0.50, ganji 0.25 and mullah 0.25. README.md says "Two that were recorded separately are two", and that none is lost by being mistaken for another. Its choice that an interview "unfinished on your pad" isn't added twice doesn't cover this, since both are finished, and they share no word.
- Seen: the preview counts 0 new and 1 different, and shows B's as "Their version" of interview 1. Unticked, Words has doh 1.00 and ganji 0.50. Ticked, A's volunteer is gone, and it has chapaa 1.00 and mullah 0.50. B's restore said only "Restored 0 interviews", and nothing of the pad.

**2. A quick tap on the next tile is dropped, with no warning.**
- Input: on a touch screen 390 px wide, start the first money interview. Tap chapaa 4 px inside its right edge, and 0.25 s later doh, 4 px inside its left edge.
- Right: chapaa, doh. They're different tiles, so it isn't a double tap on one word.
- Seen: only chapaa is recorded. It's the same after 0.35 s, and for a tile in the row below. Both are recorded after 0.5 s, or 8 px inside the edges. A real phone, whose limits may differ, wasn't tried.

**3. With lists of 25 words, a gap of exactly 0.1 doesn't make a signature word.**
- Input: two Dandora interviews each have w1 to w24, in order. Two Kibera interviews have the same, with keroma put in 24th in one and 23rd in the other.
- Right: keroma is Kibera's signature word. Two people named it there, it scores (2/25 + 3/25) / 2 = 0.1 against 0, and the rule says "at least 0.1". It is shown for the same gap in lists of 20 or 30.
- Seen: Kibera has "No word stands out yet", while Side by side has keroma at 0.10 (2 of 2) against 0.00.

### For the owner to decide

1. **On a laptop, should typing go to the word box after a click on a tile?** Click doh, type keroma and press Enter. The word is lost, and doh is recorded again as a repeat. A word that's typed just after a click on "I suggested it" is lost too.
2. **Should there be a way to move a real interview out of the sample?** A first visit opens on the sample's pad, and finishing there says "Interview 69 is saved", when on a phone the banner has scrolled away. Add a backup then refuses the file, so it has to be typed again.
3. **Should Restore take an unreadable text once it's been mended?** Cut the last brace off the saved study, and download the text from the warning. With the brace put back, Restore says "That file isn't a backup from this page, or it's damaged". Neither the page nor README.md says how to get its interviews back.
4. **Should a comma or a stray mark in a typed word be questioned?** "doh, ganji" is scored as one new word, though on Records it looks just like the two. "doh." and "ganji?!" are scored as new words too, the second as the volunteer's own, and Spellings proposes none of these.
5. **Should "I suggested it" last through a reload?** The pad says that words are marked "until you switch back". After a reload the interview is still there, but the switch is back on "They said it", so the next prompt scores.
6. **Should Save details notice another tab's change?** Open Edit details in one tab, and give the volunteer a code in another. Add the interviewer's name in the first, and save. The code is erased, with no warning.
