# Bringing In the Pirogues

This is a puzzle for the browser. Painted fishing boats are coming ashore on a Senegalese beach,
with one crew to meet them. Before each wave, you choose one bow or stern for the crew to hold. The
goal is to land every boat bow first in her own place, in as few waves as you can. There are twelve
beaches, from Cap Skirring north to Guet Ndar, and there's a new puzzle each day.

## Running it

The page is written in Stet, and drawn in HTML and SVG. Stet's pages are experimental, and this one
has only been tried in Chromium.

    stet run --watch    # Serves it at http://127.0.0.1:8080, with Node 22.15 or later.
    stet test --scripts # Runs the tests, which need chromium on the PATH.
    stet prove          # Proves the claims.
    stet release        # Writes the site to site/dist.

## Winning the first beach

A first visit opens at Cap Skirring. Teranga is the red boat, and Jàmm is the yellow one.

1. Pick the ring on Teranga's stern, which is her left end. The page previews the wave, and says
   "Her bow swings toward the beach. Teranga comes home."
2. Pick that ring again to let the wave come. Teranga lands, and Jàmm drifts a square closer.
3. Pick Teranga's stern once more. A boat that's home stays where she is, so the page says "She's
   made fast, so the crew rests. Jàmm comes home."
4. Pick it again. Jàmm lands, and a card says "You took 2 waves. It can't be done in fewer." You've
   earned three stars and a pennant.

On the keyboard, the same game is `1`, `W`, `1`, `W`. Press `?` for the rules and all the keys.

## The rules

SPEC.md is the owner's brief. It left much open, and the rules below are the choices that were made.

### A wave

Each wave has a strength from 1 to 4, and leans left or right. It does three things in turn.

1. **The held boat swings** a quarter turn about the held end. If she lies broadside, her free end
   goes toward the beach, and otherwise it goes the way the wave leans. She needs a clear block of
   squares as wide as she is long, and stays put without one.
2. **The others surge** as many squares as the wave is strong, until they ground or meet something.
3. **The backwash drags** any of those that haven't grounded two squares out, if there's room.

A boat is aground when more than half her squares are on dry sand. If she's bow first in her own
column, she's home for good, and holding her lets a wave run. Otherwise she's stranded, and waves
don't move her, but she can be held and swung. A boat that's held, or has no room behind her, may
rest with half or less of her on the sand. She's afloat, and moves with the next wave that's free to
take her.

### Stars, help and pennants

- Par is the fewest waves possible, and the tide has three more. Par earns three stars, one wave
  over earns two, and any other win earns one. Undo, Redo, hints and the lookout cost no stars.
- A win at par in an unhelped game also earns a pennant, which is never lost. The result card shows
  it and says "Unaided!", for as long as that game is unhelped.
- A game is helped once it has shown a hint, or the lookout's word on any position but the start. A
  search that was dropped doesn't count. Undo, Redo, a reload and leaving the beach don't clear the
  help. Restart does, so a solution remembered from a helped game can still earn a pennant.
- The map shows each pennant beside its beach's stars, and counts both. "Today's tide" shows
  today's stars and pennant, outside those totals.

### Undo, Redo and Restart

- Undo and Go back keep the undone waves ahead, and Redo (Y) brings back the next. Playing that same
  hold by hand keeps the rest ahead, and any other hold drops them.
- Restart clears the waves played, the waves ahead and the help, so it's offered whenever there's
  any of those. "Try again" and "Play again" do the same.
- After a Restart, Undo (Z) brings back the whole game as it stood, and further Undos take back a
  wave each. That offer outlasts a second Restart, and ends when a wave is played, another beach or
  day is chosen, or the page is reloaded. The game that comes back is saved like any other, and a
  hint that was shown in between counts against it.
- Only playing a wave changes a result, so none of these does.

### Hints and the lookout

- A hint is sought in the background, while the page says "Looking for a way…" and goes on
  answering. A second press starts no second search. Picking another end, Escape, a wave, Undo,
  Redo, Go back, Restart or a change of beach drops a hint, whether it's on show or being sought.
- The lookout (L) is a switch, which is off at first and is remembered. While it's on and the game
  isn't over, it says "Par is still in reach.", "Par is gone. The best now is 6 waves." or "They
  can't all be landed from here." That best includes the waves played.
- The lookout searches in the background too, and says "Looking out…" until it knows. It says
  nothing while a wave is breaking or the boats are gliding. It never names an end or moves the
  rope, and its word stays through previews and hints.
- Go back (B) is offered when par is gone or the game is lost. From a lost game it undoes to the
  latest position that can be won, and otherwise to the latest with par in reach.
- Opening an unhelped game leaves it unhelped. If that game has a wave played and isn't won, the
  lookout is switched off, whether the game is opened by "On to", the map or a reload, and that's
  remembered. It says "Off, to keep this game unaided." until the position or the beach changes, or
  it's switched on. A lookout that was off already says nothing, as after a second reload. Opening
  any other game leaves the switch alone.
- Once the page has opened, neither needs a network. If a search can't be run in the background, as
  when the player is offline or the site has had a new release, the page runs it itself, and pauses
  meanwhile. The answer is the usual one, and counts as help as usual.

### Gliding

- After Undo, Redo and Go back, the boats glide from where they're drawn to exactly where the game
  has them, with no surf and no sound. That takes from 0.3 to 0.5 seconds, or up to a second for Go
  back. There's no glide if no boat has to move, or the player has asked for reduced motion.
- Boats don't pass through one another in a glide, so it takes each wave in turn, forward or
  backward. The held boat swings about the held end, and separately the others slide straight to
  where the surge and the backwash together left them.
- The game, the tide and the save change at the press, and the glide changes no game, save or
  result. The rings, a preview and the result card wait until the boats arrive.
- Undo and Redo work during a glide or a breaking wave. The boats go on from where they're drawn,
  and arrive within half a second of the last press. A wave that's cut short loses its surf at once,
  but a sound that has already begun dies away by itself.
- Picking an end by its key, pressing Enter on a ring that has the focus, or asking for a hint ends
  a glide with the boats in place, and then works as usual. Restart, undoing a Restart, a change of
  beach and a reload are instant, and end any glide.

### Saving

- Progress stays in the browser. Each beach and each day keeps its own game, with its waves ahead
  and its help, so you can leave a beach or today's puzzle and come back to it. A game that was won
  then starts afresh, with no waves ahead and no help.
- The map offers only today's puzzle, by the player's date at the press. A game that's on the screen
  at midnight carries on.
- Two tabs on one beach each play their own game, and the last to move is saved. Being helped isn't
  a move, so it's saved only if the saved game is at the same position. Switching the lookout in one
  tab leaves another's as it is, until that's reloaded.
- A best result and a pennant, a day's included, outlast a crash that comes two seconds or more
  after the card appears. Each win is saved twice for that, and a result in either copy counts.
- A save from an old release opens with its stars and no pennants, and its game is helped if it has
  a wave played.
- The games, the bests and the pennants are three saves. Only a damaged game, best or pennant is
  dropped, but a save that can't be read at all, as when it's cut short, starts from nothing. A game
  is kept up to a hold on a boat that isn't there, and damage to its waves ahead loses only those.
  If its help can't be read, it's helped, unless it has no wave at all.
- After any such damage, the page opens saying "Some saved progress couldn't be read." That notice
  is in the hint's place, has the focus at first, and lasts until a wave is played. The damaged text
  is then moved to another key, so the notice doesn't come back.
- A best below par is no result. It gives no notice, and the next win replaces it.

### The screen, and what's heard

- The whole game fits on a screen of 360 by 640 or more, in squares at least 24 pixels wide. That
  means the grid, the tide, the buttons, a hint, the lookout's word and the preview's sentence. The
  words cover no boat, and move no ring or button as they change. The card for a win keeps off the
  landed boats.
- With the browser's font size up to 24 pixels, the whole game can still be seen and played on those
  screens, with the map, the help and both cards. The words grow with the setting, so above 16 the
  page may scroll down, but never sideways. No words or buttons are overprinted or cut off, the
  squares keep their 24 pixels, and a card that needs more room pushes the board down.
- Just the waves that have broken are faded, and the next has a frame, in high-contrast mode too.
  After a win no wave is next, and the forecast says "All the boats are home." The three waves
  beyond par have a dashed edge, which a key explains.
- A screen reader is told of each wave beyond par, of the lookout's word, and of the beach, a day's
  included. It gets each rock's square, the squares that neighbors take, and the row where the sand
  begins in each column. For those and for the boats, columns count from 1 at the left, and rows
  from 1 out at sea.
- The sound starts switched off, since nobody has listened to it.

## Known limits

- Once you leave an earlier day's puzzle, there's no way back to it.
- A phone held sideways is below the promised size.
- A second tab can replace a longer game, or give a free hint.
- Keys go by the character that's typed, so on a French keyboard the boats' keys need Shift.
- A crash can take about the last minute of a game, with its latest waves and its mark of help. The
  same goes for the choice of beach, and the switches.
- A stalled network delays a search, which tries the background until the browser gives up.
- If the saved name of the current beach is damaged, that game's played waves are lost.

## What's proved

These are true for every position and wave, whichever end is held. They're about the game's rules.
What the page passes to those rules, what it draws, and what it writes to the browser's storage and
reads back are only tested. Most of the claims are in site/src/rules, where squares.stet says what
"room" means, a square at a time.

- **The held end never moves.** It's on the same square after the swing, the surge and the backwash.
- **Boats never pass through one another.** No boat ever shares a square with another boat or an
  obstacle, or leaves the grid. None swings unless the whole block that she sweeps is clear, and no
  surge or backwash takes one to the other side of something in her path.
- **A boat with room does move.** The held boat swings, the way that the rules say, unless she's
  home or a square of her block is taken or off the grid. Any other stops short only if she's
  aground, or a square just ahead of her is taken or off the grid.
- **A boat grounds just when she's more than half on dry sand.** She stops on that square, and the
  water never moves her from it. The backwash drags any other two squares, unless she's held or runs
  out of room, so one of those may be left touching the sand.
- **The forecast comes true.** The waves break in the order of the tide that the game began with.
  Each finds the boats where the last one left them, carries every free boat exactly its strength
  unless she grounds or is blocked, and does just what its preview worked out.
- **A boat that's home is never moved by a wave.** A game is won just when all of them are home, and
  lost just when the tide has run out without that. Stars are earned as the rules say.
- **The solver finds a shortest way home whenever there is one.** So a hint begins a shortest way,
  or gives the fewest waves to undo. A day's par is the fewest waves possible and is from six to
  eight, and its tide has three more.
- **The lookout tells the truth,** and its "best" is the fewest waves possible. It has a word for
  any game that isn't won, so long as the puzzle can be done in its par. Go back goes where the
  rules say. No word or hint is ever given for the wrong position, however late it comes.
- **Undoing any number of waves and redoing as many gives back exactly the same game,** whether
  they're undone one by one or by Go back. Making by hand the move that Redo would make keeps the
  other waves ahead, and any other move drops them.
- **Restart and then Undo gives back exactly the game that was there,** with its waves ahead and its
  help, after any number of Restarts in a row. Playing a wave ends that offer. A hint between the
  Restart and the Undo is the exception, since the game then comes back marked as helped.
- **Retracing a wave takes no boat past a boat or an obstacle,** forward or backward. The held boat
  swings as the rules swung her, and the others go straight in or out. That a glide keeps to those
  moves, leaves out no wave, and ends where the game has the boats is only tested.
- **Replaying a game's moves gives that same game,** with the same waves ahead, which is how a
  reload works. If a saved move can't be played, the replay stops there and doesn't crash. Saving
  one beach's game, or one day's, leaves every other's as it was, with its waves ahead and its help.
- **Only a win is recorded,** with the waves that it took. That never makes a best of par or more
  worse, and changes no other beach's. A best below the par that it's compared with is never given
  as a result, and a win replaces it. Finding that par, and choosing between a win's two copies, are
  only tested.
- **A pennant is awarded just for a win at par in a game that isn't marked as helped,** and no award
  takes one away or gives one elsewhere. No wave, Undo, Redo or Go back clears the mark. Setting it
  when help is shown is only tested.

The compiler also checks that only playing a wave records a result or awards a pennant, and that a
glide saves nothing and starts no sound. A wave is proved to finish without crashing, given the
memory. The searches are proved right only if they finish. That the solver does, and that a puzzle
is found for each day, is only tested.

## What's only tested

- **All that's drawn or said,** the forecast included, is read back from the page. Every beach is
  played, and long sessions are compared with a slow model.
- **What the page passes to the rules** is checked after each event of a page test. That covers the
  wave on show, the end that the rope is on, and that any help has marked the game as helped.
- **Movement** is watched on generated games, with waves and glides cut short at any moment. The
  held end is still, nothing jumps, no hull touches anything, and every boat arrives.
- **The puzzles** are tested for how a chart is read, the twelve handwritten pars, a day's fleet and
  obstacles, and today's date. One day's puzzle is pinned whole, because a save names only the date.
- **Searches** are tried with real workers, with broken ones and with no network. So are dropping a
  search, when the lookout speaks or switches off, and holding a key down.
- **Saving** is tried with reloads, full storage, two tabs, old saves and each kind of damage.
  Chromium is killed two seconds after each kind of win, but a power cut hasn't been tried.
- **The layout** is measured by touch and by mouse, with the longest words, at font sizes from 16 to
  24, and on each side of each width where it changes. Only one machine's fonts have been tried.
- **The forecast's pixels** are read in light, dark and high-contrast modes. No test looks at any
  other colors, and the sound is only tested to play without an error.

## Where things are

| In site/src | What it has |
|-|-|
| app.stet, commands.stet | The page, and its keys |
| session.stet | The game that's on the screen, and what the player can do to it |
| hint.stet, lookout.stet | The hint and the lookout, whose searches go through search.stet |
| breaking.stet, glide.stet | The wave on show, and the glide after Undo, Redo and Go back |
| saves.stet | Each save of progress, with its key, its area and its reader |
| honors.stet, damage.stet | The best results and pennants, and the check for a damaged save |
| words.stet, fleet.stet | Positions and previews as sentences, and the boats' names and colors |
| sound.stet, device.stet | The sound, and whether the player has asked for reduced motion |
| rules/ | The game, with no vars or views. Start at wave.stet. The beaches are in levels.stet |
| rules/proofs/ | Why the solver misses nothing |
| scene/ | The picture, and how it moves |
| panels/ | The briefing, the forecast, the controls, the result, the map and the help |

Every layout is in site/layouts.css, which begins with a list of them. The colors and fonts are in
site/style.css, and a view's own styles are beside it.

Tests are in the .tests files, beside the code or named for a feature, and share helpers.tests. The
slow model is in model.tests, and playthrough.tests compares it with the page. The scripts in test/
open the built site in Chromium, for pixels, font sizes, real workers and crashes.

The page uses Stet's look, icons, dialogs and shortcuts. It leaves out extra/undo, because a game is
saved as its holds played and ahead, which are already a history and last through a reload. It
leaves out toasts too, because a hint or the lookout's word has to stay beside the buttons until the
player acts on it, and on a phone a toast about a damaged save would cover the preview's words.
