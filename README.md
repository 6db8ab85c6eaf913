# Slang Listing Interviews

An interviewer's pad for the Sheng words that people name aloud for money, friends or buses. It finds which words come to mind first, where neighborhoods differ, and whether more interviews are worth doing.

It runs in the browser with no server, and opens offline after the first visit. It's written in Stet, whose pages are experimental, and has been tried only in Chromium.

## Using it

It opens on a sample study, whose interviews are invented. **Go to my own study** leaves that behind.

| Screen | What it's for |
|-|-|
| Pad | Tap or type each word as it's spoken. For one that you suggested, switch to **I suggested it**, end it with `?`, or press its bulb afterward. Drag a word to change its place. |
| Words | Each word's score, how early it comes, and the interviews behind it. |
| Spellings | Merge the proposed variants or any others, keep them apart, or unmerge them. |
| Places | Each neighborhood's signature words, two side by side, and a grid of them all. |
| Growth | The new words from each interview, an estimate for ten more, and where to go next. |
| Records | Correct or delete an interview, export CSV, and back up or restore the study. |

Undo takes back the last 50 changes, until the page is reloaded or another tab saves. A study is kept only in its browser, which has room for about 5 MB, so back it up.

## The score

A word's score is Smith's salience, averaged over a topic's finished interviews. In a list of `length` different words, the one at `position` earns `(length − position + 1) / length`. A word that's missing or prompted earns nothing.

A prompt that came *before* a word holds a position, since what follows a hint wasn't first to mind. A prompt that came *after* it isn't part of its length, which would make it look earlier than it was. So if the prompts are all at the end, the scores are the textbook ones for the volunteer's own list.

## The rules, and what's proved

**Prompted words never raise a score.** It's proved that adding a prompt anywhere in an interview, or marking any of its words as prompted, raises no word's score there. A word that the interviewer brought up scores nothing, even if the volunteer says it back.

**A word counts once per interview, at its earliest position, even after variants merge.** It's proved that merges are applied before scoring and keep the order and the marks, and that a later mention of a word changes no score or position. A word's points are the sum of its interviews', each finished interview is scored once, and the ranking is in order of points.

**Any merge can be undone exactly.** It's proved that merging and unmerging touch no interview, that a merge and then its unmerge give back the identical study, and that undoing an older merge keeps all the others. Merges can't go round in a circle.

**Only tested:** that the formula agrees with Smith's, that the ranking has every word, the division that turns points into a score, and which typed texts are one spelling. So are the proposals, the comparisons, the growth estimate, saving, files, Undo, and all that the screens do and show, including the positions on the pad. Opening offline, and speed with 600 interviews, were only tried by hand.

## Choices where the brief is silent

- An interview is one volunteer on one topic, and counts once it's finished. One with no words counts too, after a question.
- Capitals, extra spaces and curly apostrophes don't make a different spelling or neighborhood.
- Merges belong to one topic. A tapped tile records the spelling that's on the tile.
- Variants are proposed if they sound alike by a few rough rules, or are one slip apart in a word of five sounds or more. Nothing merges by itself.
- A ★ is Fisher's exact test at 5%, on how many named the word. It isn't corrected for the number of words.
- Growth counts only words that volunteers thought of. The next interview's new words are estimated from those that just one person named (Good–Turing). From six interviews on, it's *still growing* at 1 or more, and has *leveled off* below 0.25 if the last five brought one new word at most.
- Restoring a backup replaces your study. Two studies can't be combined.

## Working on it

    stet run --watch    # serves the page, and needs Node 22.15 or later
    stet test           # some of the page tests need Chromium
    stet prove
    stet release        # writes the site to site/dist, which works in any folder

In site/src, rules/ has the rules and their claims, with no state or views. Start at recall.stet and recall_laws.stet. notebook.stet has the state, screens/ has a file for each screen, and the other folders have their parts.

The tables, reordering, undo, comboboxes, dialogs, menus, toasts, tooltips, shortcuts and file button are Stet's own. Two parts that might have fit were left. The screens are links and not tabs, so that Back works. The spoken list isn't a MultiSelect, since it has to keep repeats and be reordered. Stet has no part for charts, so those are drawn here.
