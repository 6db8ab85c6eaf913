# Reviews

## 2027-01-08, at 4290b56

There are three bugs, and each needs a name that was first given to the wrong word. Everything below was seen on the page. Unless it says otherwise, it starts from TICKET.md's four interviews, under Money.

### What was tried

- Renaming again, back, to another word and to a starter tile. Odd names: capitals, accents, quotes, markup, a formula and emoji. A rename in one tab while another records, and one that can't be saved.
- About 19,000 random renames among merges, in the rules. Each study came back from its backup unchanged, and unmerging everything gave back as many words as it began with.
- Two browsers swapping backups between renames. Deleting, restoring and undoing that. Files that are cut short, repeat a number or have merges in a circle, none of which was added.
- Double clicks on Remove, Finish, Merge and Unmerge, far-off dates, and 300 random steps.
- The built page in Chromium, with 5,000 interviews, 1,727 words and 300 merges. Every row of the scores CSV matched a separate model, with prompts and repeats, and a merge and its unmerge gave the same file. A tap on a tile took 0.2 s, and the slowest step, a rename, 3 s.

### Bugs, worst first

**1. One word's old name starts counting as a different word, with no warning.**
- Input: rename doh to mbesha (a slip), then to dough, then back to doh. Rename mbeca to mbesha. Finish an interview in Dandora with just the typed word dough.
- Right: dough counts as doh, so doh 0.63, ganji 0.42 and mbesha 0.33. README.md says that any name a word has had counts as that word, unless that name passes to another. Only mbesha was passed on, and mbeca was never called dough.
- Seen: the pad says "dough counts as mbesha", and Words has mbesha 0.58, ganji 0.42 and doh 0.38. Spellings has nothing to unmerge.

**2. A colleague's rename back isn't listed, and the only line offered merges two different words.**
- Input: B restores A's study, and renames doh to mbesha (a slip). A adds B's backup and ticks that. B renames mbesha back to doh, and then mbeca to mbesha. A adds B's new backup.
- Right: "rename mbesha to doh" is listed, since the ticket lists a backup's renames that would change something here. It is listed for a backup that B makes between those two renames.
- Seen: the only line is "rename mbeca to mbesha", with its warning that it merges words. Ticking it leaves A with mbesha 0.67, ganji 0.50 and no doh, while B has ganji 0.56, doh 0.50 and mbesha 0.44.

**3. A slip can't be put right once the word has gone on to another new name.**
- Input: rename doh to mbesha (a slip), and then to dough. Rename mbeca to mbesha.
- Right: it's renamed. README.md says that an old name which no interview, merge or kept-apart pair uses can pass to another word, and none uses mbesha.
- Seen: "That name is taken, since mbesha counts as dough." Going back to doh first gets past that, and leads to bug 1.

### For the owner to decide

README.md gives or allows each of these, but they could hurt a study.

1. **Should there be a way to free an old name?** Rename mbeca to chapaa, rename it back, and reload. The chapaa tile is gone, and a volunteer's "chapaa, mbeca" counts as one word. Spellings says "Nothing is merged", so it can't be taken apart. The same goes for a colleague's interviews: after mbeca to mbesa and back, their mbesa counts as mbeca, and their keeping the two apart is left out.
2. **Should a ticked rename warn when it joins their word to yours?** A has only mbesha. B has only mbeca, and renames it to mbesha. If A ticks that while adding B's interviews, there's no warning and nothing to unmerge. If A adds them first and ticks it on a second go, there's both.
3. **Should a damaged field name count as unreadable?** With `interviews` changed to `intervievs` in the saved study, the page opens with no interviews and no warning, and saves the next one in their place. The old text stays in storage as "study.replaced", which the page doesn't offer. A backup with `is_prompted` misspelled is added with no warning, and its prompt scores: mbeca has 0.61 for 0.44.
4. **Should a merge bring along the rename that it goes by?** B renames mbeca to mbesha, and merges ganji into it. If A ticks only the merge, A's ganji is now called mbesha, and mbeca stays a separate word. The preview doesn't say so.
5. **Should Restore say that it brings back deleted interviews?** Delete interview 2, as for a volunteer who withdrew, and restore an earlier backup. It's back, and the question only warned of what would be removed.
6. **Should the preview point out likely doubles?** Three of a study's own interviews, with their stamps taken out as an earlier version would, count as "3 new".
7. **Should Records' filter go by a neighborhood's one name?** It lists Kibera and kibera as two, with one interview each, though Places and the CSV have one.
