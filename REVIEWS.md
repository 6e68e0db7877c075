# Reviews

## 9 January 2027, of 53a6825

**No bug was found.** The built site was tried in Chromium, with real workers and storage.

- **Against a model written afresh from README.md's rules:** some 3,400 random waves, Undos, Redos,
  Restarts, reloads, changes of beach, hints and Go backs, nearly 200 of them with the motion on.
  The boats, the tide, the buttons, the advice, the best results and the pennants all agreed. Hints
  win all twelve beaches and five days in par, and each beach's forecast is its tide.
- **Gliding:** in 10,000 frames of waves and glides cut short at random, no hull touched another or
  an obstacle. The boats arrived about 0.37 s after the last press, even after eleven Undos.
- **Layout:** 136 sizes from 360 by 640 to 2560 by 1440, by mouse and by touch, with the longest
  words and four beaches' cards. Everything fitted, and no card covered a boat.
- **Time:** the next 1,100 days' puzzles each opened within 0.3 s. The lookout took at most 1.3 s on
  the 100 two-wave openings at Guet Ndar, and 150 quick Undos and Redos left just one worker.
- **Also:** two tabs at once, going offline, full, blocked and damaged storage, Caps Lock, a held
  Enter, and keys after the focused button has gone.

### For the owner to decide

README.md allows each of these, but a player could be hurt. Each was seen, and the worst is first.

1. **A save that can't be read is dropped without a word.** With one bad hold in Joal's saved game,
   Kafountine's sound game was gone too, and the page opened at Cap Skirring. With the best results
   and the pennants cut short, the next win replaced both with just its own. The old text stays in
   the browser under another key, but the page neither says so nor offers it. This damage was done
   by hand, and no way was found for the page to cause it.
2. **A phone held sideways is below the promised size.** At 844 by 390, the card for a win at Guet
   Ndar hides nearly all of the landed boats. At 667 by 375, the foot of the grid, the buttons and
   the words are below the screen. A small laptop's 1366 by 625 kept the card clear.
3. **Leaving yesterday's puzzle is final.** With two waves played on 8 January's, press "Today's
   tide" on the 9th. There's no warning and no way back, though README.md's opening says that you
   can leave a day's game and come back to it.
4. **A second tab can replace a longer game, or give a free hint.** Open Kafountine in two tabs.
   Play three waves in one, and then one wave in the other: reloading the first gives the one-wave
   game, and no notice. Or play Teranga's bow in the first, and in the second take a hint and
   reload: finishing in par there says "Unaided!".
5. **Hint fails if the player goes offline before the first search.** It says so, and works once
   they're back. After one search had run, later ones worked offline.
