# Bringing In the Pirogues

A puzzle for the browser. Painted fishing boats are coming ashore on a Senegalese beach, with one
crew to meet them. Land every boat bow first in her own place, in as few waves as you can.

There are twelve beaches, from Cap Skirring north to Guet Ndar, and a new puzzle each day. Pick the
ring on a bow or a stern to see what the next wave will do, and pick it again to let the wave come.
Undo and Redo are free. Hints and the lookout cost no stars, but a pennant is only for doing without
them. Progress stays in the browser. Each beach and each day keeps its own game, so you can leave
one and come back to it. One that was won starts afresh. Press `?` for the rules and the keys.

It's written in Stet, and drawn in HTML and SVG. Stet's pages are experimental, and this one has
only been tried in Chromium.

    stet run --watch    # serves it at http://127.0.0.1:8080, with Node 22.15 or later
    stet test --scripts # needs chromium on the PATH
    stet prove
    stet release        # writes the site to site/dist

## The rules

Each wave has a strength from 1 to 4, and leans left or right. It does three things in turn.

1. **The held boat swings** a quarter turn about the held end. If she lies broadside, her free end
   goes toward the beach, and otherwise it goes the way the wave leans. She needs a clear block of
   squares as wide as she is long, and stays put without one.
2. **The others surge** as many squares as the wave is strong, until they ground or meet something.
3. **The backwash drags** any of those that haven't grounded two squares out, if there's room.

A boat is aground when more than half her squares are on dry sand. The brief left the rest open, and
these are the choices that were made:

- A boat that grounds bow first in her own column is home for good. Holding her lets a wave run.
- One that grounds any other way is stranded. Waves don't move her, but she can be held and swung.
- A boat that's held, or has no room behind her, may rest with half or less of her on the sand.
  She's afloat, and moves with the next wave that's free to take her.
- Par is the fewest waves possible, and the tide has three more. Par earns three stars, one wave
  over earns two, and any other win earns one.

The page has rules of its own.

- **The whole game fits on a screen of 360 by 640 or more:** the grid, the tide, the buttons, a
  hint, the lookout's word and the preview's sentence, in squares at least 24 pixels wide. The words
  cover no boat, and move no ring or button as they change. On all those screens, the card for a win
  keeps off the landed boats.
- **With the browser's font size up to 24 pixels, the whole game can be seen and played** on those
  screens, the map, the help and both cards included. The words grow with the setting, so above 16
  the page may scroll down, but never sideways. No words or buttons are overprinted or cut off, and
  the squares are still at least 24 pixels wide. A card that needs more room pushes the board down.
- **A hint is sought in the background,** while the page says "Looking for a way…" and goes on
  answering. Picking another end, Escape, a wave, Undo, Redo, Go back, Restart or a change of beach
  drops a hint, whether it's on show or still being sought. A second press starts no second search.
- **Once the page has opened, Hint and the lookout need no network.** If a search can't be run in the
  background, as when the player is offline or the site has had a new release, the page runs it
  itself, and pauses meanwhile. The answer is the usual one, and counts as help as usual. Each search
  tries the background first, so on a network that stalls it waits until the browser gives up.
- **Just the waves that have broken are faded, and the next has a frame,** in high-contrast mode
  too. After a win no wave is next, and the forecast says "All the boats are home." The three waves
  beyond par have a dashed edge, which a key explains, and a screen reader is told of each.
- **Restart can be undone.** After Restart, "Try again" or "Play again", Undo or Z brings back the
  whole game as it stood, and further Undos take back a wave each. The offer lasts until a wave is
  played, another beach or day is chosen, or the page is reloaded. A second Restart doesn't lose it.
  The game that comes back is saved like any other, and no best result changes.
- **A screen reader is told of the beach,** a day's included: each rock's square, the squares that
  neighbors take, and the row where the sand begins in each column. As for the boats, columns count
  from 1 at the left, and rows from 1 out at sea.
- **Of two tabs on one beach, the last to move is saved.** Each plays its own game. Being helped
  isn't a move, so it's saved only if the saved game is at the same position. Switching the lookout
  in one tab leaves another's as it is, until that's reloaded.
- **The map offers only today's puzzle,** by the player's date at the press. A game that's on the
  screen at midnight carries on.

### The lookout

- **"Lookout" (L) is a switch,** off at first, and remembered. While it's on and the game isn't
  over, it says "Par is still in reach.", "Par is gone. The best now is 6 waves.", which includes
  the waves played, or "They can't all be landed from here." Screen readers are told too.
- **It searches in the background,** and says "Looking out…" until it knows. It says nothing while a
  wave is breaking or the boats are gliding. It never names an end or moves the rope, and its word
  stays through previews and hints.
- **Opening an unhelped game leaves it unhelped.** If that game has a wave played and isn't won, the
  lookout is switched off, whether it's opened by "On to", the map or a reload, and that's
  remembered. It says "Off, to keep this game unaided." until the position or the beach changes, or
  it's switched on. One that was off already says nothing, as after a second reload. Opening any
  other game leaves the switch alone.
- **"Go back" (B) comes with the last two words.** From a lost game it undoes to the latest position
  that can be won, and otherwise to the latest with par in reach.

### Redo

- **Undo and Go back keep the undone waves ahead,** and "Redo" (Y) brings back the next.
  Playing that same hold by hand keeps the rest ahead, and any other hold drops them.
- They're saved with each beach's or day's game. Redo changes no result.

### Gliding

- **After Undo, Redo and Go back, the boats glide** from where they're drawn to exactly where the
  game has them, with no surf and no sound. That takes from 0.3 to 0.5 seconds, or up to a second
  for Go back. There's no glide if no boat has to move, or the player has asked for reduced motion.
- **Boats don't pass through one another in a glide either.** So it takes each wave in turn, forward
  or backward: the held boat swings about the held end, and separately the others slide straight to
  where the surge and the backwash together left them.
- **The game, the tide and the save change at the press,** and a glide changes no game, save or
  result. The rings, a preview, the lookout's word and the result card wait until the boats arrive.
- **Undo and Redo work during a glide or a breaking wave.** The boats go on from where they're
  drawn, and arrive within half a second of the last press. A wave that's cut short loses its surf at
  once, but a sound that has already begun dies away by itself.
- **Picking an end by its key, or asking for a hint, ends a glide** with the boats in place, and then
  works as usual. So does Enter on a ring that has the focus. Restart, undoing a Restart, a change
  of beach and a reload are instant, and end any glide.

### Pennants

- **A game is helped** once it has shown a hint, or the lookout's word on any position but the
  start. A search that was dropped doesn't count. Undo, Redo, a reload and leaving the
  beach don't clear that.
- **A win at par in an unhelped game earns a pennant,** which is never lost. The result card shows
  it and says "Unaided!", for as long as that game is unhelped. The map shows it beside the beach's
  stars, and counts them. "Today's tide" shows today's stars and pennant, outside the totals.
- **Restart clears the help and the waves ahead,** so it's offered whenever there's either, and Undo
  brings both back with the game. Undo never clears help, so a hint that's shown between Restart and
  Undo counts against the game that comes back. A won game that starts afresh has neither.
- So **a solution remembered from a helped game can still earn a pennant.**
- **Old saves** open with their stars and no pennants. An old game with a wave played is helped.

### Saving

- **A best result and a pennant outlast a crash** that comes two seconds or more after the card
  appears, a day's included. Each win is saved twice for that, and a result in either save counts.
- **A crash can still take about the last minute of a game:** its latest waves, and its mark of
  help. The same goes for the choice of beach, and the switches.
- **Only a damaged game, best or pennant is dropped.** A save that can't be read at all, as when
  it's cut short, starts from nothing. The games, the bests and the pennants are three saves.
- **Either way, the page opens saying "Some saved progress couldn't be read."** That's in the hint's
  place, and has the focus at first. It lasts until a wave is played. Then the damaged text is put
  aside, so the notice doesn't come back.
- A game is kept up to a hold on a boat that isn't there, with the notice. Damage to its waves ahead
  loses only those. If its help can't be read, it's helped, unless it has no wave at all.
- **A best below par is no result.** It gives no notice, and the next win replaces it.

## What's proved

These are true for every position and wave, whichever end is held. They're about the game's rules.
What the page passes to those rules, what it draws, and what it writes to the browser's storage and
reads back are only tested. Most of the claims are in site/src/rules, where squares.stet says what
"room" means, a square at a time.

- **The held end never moves.** It's on the same square after the swing, the surge and the backwash.
- **Boats never pass through one another.** No boat ever shares a square with another boat or an
  obstacle, or leaves the grid. None swings unless the whole block that she sweeps is clear, and no
  surge or backwash takes one to the other side of something in her path.
- **A boat with room does move.** The held boat swings, the way that the rules say, unless she's
  home or a square of her block is taken or off the grid. Any other stops short only if she's
  aground, or a square just ahead of her is taken or off the grid.
- **A boat grounds just when she's more than half on dry sand.** She stops on that square, and the
  water never moves her from it. The backwash drags any other two squares, unless she's held or runs
  out of room, so one of those may be left touching the sand.
- **The forecast comes true.** The waves break in the order of the tide that the game began with.
  Each finds the boats where the last one left them, carries every free boat exactly its strength
  unless she grounds or is blocked, and does just what its preview worked out.
- A boat that's home is never moved by a wave. A game is won just when all of them are home, and
  lost just when the tide has run out without that. Stars are earned as the rules say.
- **Replaying a game's moves gives that same game,** with the same waves ahead for Redo, which is
  how a reload works. If a saved move can't be played, the replay stops there and doesn't crash.
- **The solver finds a shortest way home whenever there is one.** So a hint begins a shortest way,
  or gives the fewest waves to undo. A day's par is the fewest waves possible and is from six to
  eight, and its tide has three more.
- **A hint or the lookout's word is never given for the wrong position,** however late it comes.
- **The lookout tells the truth,** and its "best" is the fewest waves possible. It has a word for
  any game that isn't won, so long as the puzzle can be done in its par. Go back undoes to the
  latest position that can be won, or, if only par is gone, to the latest with par in reach.
- **Undoing any number of waves and redoing as many gives back exactly the same game,** whether
  they're undone one by one or by Go back. Making by hand the move that Redo would make keeps the
  other waves ahead, and any other move drops them.
- **Restart and then Undo gives back exactly the game that was there,** with its waves ahead and its
  help, after any number of Restarts in a row. Playing a wave ends that offer. A hint between the
  Restart and the Undo is the exception: the game then comes back marked as helped.
- **A pennant is awarded just for a win at par in a game that isn't marked as helped,** and no award
  takes one away or gives one elsewhere. No wave, Undo, Redo or Go back clears the mark. Setting it
  when help is shown is only tested. The compiler checks that only playing a wave records a result
  or awards a pennant.
- **Retracing a wave takes no boat past a boat or an obstacle,** forward or backward. The held boat
  swings as the rules swung her, and the others go straight in or out. That a glide keeps to those
  moves, leaves out no wave, and ends where the game has the boats is only tested. The compiler
  checks that the glide itself saves nothing and starts no sound.
- Saving one beach's game, or one day's, leaves every other's as it was, with its waves ahead and
  its help.
- Only a win is recorded, with the waves that it took. That never makes a best of par or more
  worse, and changes no other beach's. A best below the par that it's compared with is never given
  as a result, and a win replaces it. Finding that par, and choosing between a win's two saves, are
  only tested.

A wave is proved to finish without crashing, given the memory. The searches are proved right only
if they finish: that the solver does, and that a puzzle is found for each day, is only tested.

## What's only tested

- **All that's drawn or said,** including that the forecast on the screen is the game's own. Each
  beach's picture is traced back into its chart, and every beach is played. After runs of waves,
  undos, restarts, reloads and changes of beach, some in mid-wave, the boats and the forecast are
  compared with a model. That includes the waves that a screen reader gets, the lookout's word,
  where Go back goes, and whether Undo, Redo and Restart are on offer. What's said of each beach,
  and of twenty days', is read back into its squares.
- **That everything fits,** on fifteen screens, by touch and by mouse, with a hint, the lookout's
  word and the longest previews that were found. The card for a win is tried on those and three
  more. Only the test machine's fonts have been tried.
- **Larger text.** test/large-text.mjs plays a game by mouse at 20 and 24 pixels.
  test/large-text-everywhere.mjs measures every line of text and every button at 16, 17, 20 and 24,
  in nine states of the page, on common screens and on each side of each change of layout.
- **Which waves look spent, next and beyond par.** test/forecast.mjs reads the pixels through a
  whole tide, on two screens, in light, dark and high-contrast modes.
- **Seeking a hint,** and each way of dropping one. test/hint.mjs uses real workers, to see that
  frames go on being drawn.
- **When the lookout searches and speaks.** test/lookout.mjs does the same for its worker.
- **Searching without a worker.** test/offline.mjs asks for each kind of answer with the network
  gone, with the worker's script missing or broken, and with a worker that dies.
- **What counts as help.** After each event of a page test, a hint on show, or the lookout's word
  anywhere but at the start, has to have marked the game as helped. Each kind of game is opened with
  the lookout on, by the map and by a reload, and none may be helped by that.
- **The date of today's tide,** on each side of midnight in three time zones, and its stars.
- **The movement between squares.** On generated games, the held end is still, nothing jumps, and no
  hull touches another or an obstacle, at any of 51 moments in each wave. The page's own boats are
  watched through three waves, at 80 moments in each.
- **Gliding.** On generated games, with waves and glides cut short at any moment, nothing jumps, no
  hull touches another or an obstacle, and every boat arrives. The page is tested for how long a
  glide takes, what waits for it and what ends it. A player who cuts glides short ends with the same
  screen and saves as one who waits.
- **What the page passes to the rules:** the end that was picked, the game that a hint is matched
  with, and which game is saved under which beach's name. After each event of a page test, the wave
  on show has to be the last one played, and the rope has to be on a real end, which is the hint's
  if there is one.
- **Reading a chart,** which decides the squares that are dry.
- **The twelve beaches' pars,** which are written by hand, and each checked against the solver.
- **A day's fleet and obstacles.** One day's puzzle is pinned whole, because a save names only the
  date, and would be spoiled if that day's puzzle changed.
- **Saving,** with reloads, changes of beach, full storage, two tabs and old saves.
- **Crashes.** test/crash.mjs kills Chromium two seconds after each kind of win. A power cut hasn't
  been tried.
- **Damaged saves.** Each kind of value is damaged in turn, and the page has to give its notice, and
  show all the progress but that entry's.
- **That holding a key down doesn't freeze the page.**

No test looks at any colors but the forecast's.

The sound is tested to play without an error, but nobody has listened to it, so it starts switched
off.

## Where things are

| In site/src | What it has |
|-|-|
| rules/ | The game, with no vars or views. Start at wave.stet. The beaches are in levels.stet |
| rules/proofs/ | Why the solver misses nothing |
| session.stet | The game that's on the screen, and what the player can do to it |
| lookout.stet | The lookout's switch and its search. Its word is worked out in rules/sighting.stet |
| honors.stet | The saved best results and pennants |
| damage.stet | Whether a save was damaged. What's sound in it is read with rules/salvage.stet |
| search.stet | Runs a hint's or the lookout's search, in the background if it can |
| glide.stet | The glide after Undo, Redo and Go back. Its route is worked out in scene/route.stet |
| scene/ | The picture, and how it moves |
| panels/ | The forecast, the controls, the result, the map and the help |
| words.stet | Positions and previews as sentences, which screen readers get too |

The page uses Stet's look, icons, dialogs and shortcuts. It leaves out extra/undo, because a game is
saved as its holds played and ahead, which are already a history and last through a reload. It
leaves out toasts too, because a hint or the lookout's word has to stay beside the buttons until the
player acts on it, and on a phone a toast about a damaged save would cover the preview's words.
