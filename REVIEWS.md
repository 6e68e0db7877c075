# Reviews

## 9 January 2027, of 53a6825

**No bug was found.** The built site was tried in Chromium, with real workers and storage.

- **Against a model written afresh from README.md's rules:** some 3,400 random waves, Undos, Redos,
  Restarts, reloads, changes of beach, hints and Go backs, nearly 200 of them with the motion on.
  The boats, the tide, the buttons, the advice, the best results and the pennants all agreed. Hints
  win all twelve beaches and five days in par, and each beach's forecast is its tide.
- **Gliding:** in 10,000 frames of waves and glides cut short at random, no hull touched another or
  an obstacle. The boats arrived about 0.37 s after the last press, even after eleven Undos.
- **Layout:** 136 sizes from 360 by 640 to 2560 by 1440, by mouse and by touch, with the longest
  words and four beaches' cards. Everything fitted, and no card covered a boat.
- **Time:** the next 1,100 days' puzzles each opened within 0.3 s. The lookout took at most 1.3 s on
  the 100 two-wave openings at Guet Ndar, and 150 quick Undos and Redos left just one worker.
- **Also:** two tabs at once, going offline, full, blocked and damaged storage, Caps Lock, a held
  Enter, and keys after the focused button has gone.

### For the owner to decide

README.md allows each of these, but a player could be hurt. Each was seen, and the worst is first.

1. **A save that can't be read is dropped without a word.** With one bad hold in Joal's saved game,
   Kafountine's sound game was gone too, and the page opened at Cap Skirring. With the best results
   and the pennants cut short, the next win replaced both with just its own. The old text stays in
   the browser under another key, but the page neither says so nor offers it. This damage was done
   by hand, and no way was found for the page to cause it.
2. **A phone held sideways is below the promised size.** At 844 by 390, the card for a win at Guet
   Ndar hides nearly all of the landed boats. At 667 by 375, the foot of the grid, the buttons and
   the words are below the screen. A small laptop's 1366 by 625 kept the card clear.
3. **Leaving yesterday's puzzle is final.** With two waves played on 8 January's, press "Today's
   tide" on the 9th. There's no warning and no way back, though README.md's opening says that you
   can leave a day's game and come back to it.
4. **A second tab can replace a longer game, or give a free hint.** Open Kafountine in two tabs.
   Play three waves in one, and then one wave in the other: reloading the first gives the one-wave
   game, and no notice. Or play Teranga's bow in the first, and in the second take a hint and
   reload: finishing in par there says "Unaided!".
5. **Hint fails if the player goes offline before the first search.** It says so, and works once
   they're back. After one search had run, later ones worked offline.

## 9 January 2027, a second look, of fd44a00

**One bug was found.** This review tried what the first didn't, on the released site in Chromium.

### The bug: with larger text, the board shrinks or vanishes

**Input.** Set the browser's font size to "Large" (20 pixels) or "Very large" (24), with no zoom. In
a script, that's `{"webkit":{"webprefs":{"default_font_size":24}}}` in the profile's
Default/Preferences. Open Cap Skirring with nothing saved, and play Teranga's stern twice.

**The right answer.** README.md promises the whole game on any screen of 360 by 640 or more, "in
squares at least 24 pixels wide". It admits that only one machine's fonts were tried, but these are
those fonts. Even if large text had to scroll, the player should have a board, and see the result.

**What it did.** Each of these is fine at the usual 16 pixels. What's above the top of the page
can't be scrolled to.

| Font | Window | A square, in pixels | What the player sees |
|-|-|-|-|
| 24 | 800 by 640 | 0 | No board at all. The rings are one dot, and a click on it holds Jàmm's stern |
| 24 | 900 by 700 | 9 | A thumbnail of a board, between the two panels |
| 24 | 1024 by 768 | 23 | The card's stars, "Unaided!" and heading are above the top of the page |
| 24 | 1280 by 720 | 50 | The card's stars and "Unaided!" are cut off by the top of the page |
| 20 | 800 by 640 | 13 | Only the card's buttons show, and "Play again" lies over the tide's heading |
| 20 | 900 by 700 | 26 | The card's stars and heading are above the top of the page |
| 20 | 360 by 640 | 30 | The preview's sentence is below the screen, and "beyond par" overprints the tally |

### What held

- **Previews,** against a model written afresh: about 3,000 off-center taps on rings at 360 by 640,
  on all twelve beaches. Each picked the right end, and the sentence, the swing's block and arrow,
  the ghosts, their marks and what a screen reader gets of each boat all agreed.
- **Real saves from two older releases** opened with their best result, and the day's boats in
  place. A tab left on an older release couldn't overwrite the newer games, and said so.
- **Input:** keys behind both dialogs, with Ctrl, Alt or ⌘, and on the lookout's switch; double
  clicks and taps on rings, buttons and the map; and the order of Tab.
- **The browser:** Back in mid-wave, in mid-search and after another tab's win; ten languages; eight
  time zone settings, some broken; and the map, the help and the card in dark and high-contrast modes.
- **Time:** the lookout took at most 1.6 s on 772 games of three waves or more, at the last three
  beaches. With the processor slowed six times, Undo's glide took 0.39 s.
- **The card for a win** fitted at the usual font size, for every beach and a day, on 14 screens.

### For the owner to decide

Each was seen, and the worst is first. The first review's five are still open.

1. **A browser crash can take back a win and its pennant.** Win Cap Skirring unaided, and crash the
   browser 20 seconds later: it reopens at "1 of 5 waves" with no pennant. After 70 seconds the win
   was kept. `stet doc storage -v` warns of this, but README.md says that a pennant is never lost.
2. **Arriving with the lookout on costs a waiting game its pennant.** Leave Kafountine unhelped after
   Teranga's bow, Teranga's stern and Jàmm's stern. Win Cap Skirring with the lookout on, and press
   "On to Kafountine". The word comes at once, so winning there in par earns no pennant, and nothing
   says why. A hint that comes while the map is open counts too. Both follow README.md's rules.
3. **A release can break Hint in a tab that's already open.** Open the page, replace the site with
   another release, and press H. It says "Try Hint again." each time, and never suggests a reload.
4. **On a French keyboard, as in Senegal, the boats' keys need Shift.** With a Russian layout, the Y
   key didn't redo. The rings and buttons don't depend on the layout.
