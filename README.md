# Bringing In the Pirogues

A puzzle for the browser. Painted fishing boats are coming ashore on a Senegalese beach, with one
crew to meet them. Land every boat bow first in her own place, in as few waves as you can.

There are twelve beaches, from Cap Skirring north to Guet Ndar, and a new puzzle each day. Pick the
ring on a bow or a stern to see what the next wave will do, and pick it again to let the wave come.
Undo and hints are free, and progress stays in the browser. Press `?` for the rules and the keys.

It's written in Stet, and drawn in HTML and SVG. Stet's pages are experimental, and this one has
only been tried in Chromium.

    stet run --watch    # serves it at http://127.0.0.1:8080, with Node 22.15 or later
    stet test
    stet prove
    stet release        # writes the site to site/dist

## The rules

Each wave has a strength from 1 to 4, and leans left or right. It does three things in turn.

1. **The held boat swings** a quarter turn about the held end. If she lies broadside, her free end
   goes toward the beach, and otherwise it goes the way the wave leans. She needs a clear block of
   squares as wide as she is long, and stays put without one.
2. **The others surge** as many squares as the wave is strong, until they ground or meet something.
3. **The backwash drags** any of those that haven't grounded two squares out, if there's room.

A boat is aground when more than half her squares are on dry sand. The brief left the rest open, and
these are the choices that were made:

- A boat that grounds bow first in her own column is home for good. Holding her lets a wave run.
- One that grounds any other way is stranded. Waves don't move her, but she can be held and swung.
- A boat that's held, or has something behind her, may end a wave with half or less of her on the
  sand. She isn't ashore, and moves with the next wave that's free to take her.
- Par is the fewest waves possible, and the tide has three more. Par earns three stars, one wave
  over earns two, and any other win earns one.

## What's proved

These hold for every position, hold and wave, in any call that returns. The claims are in
site/src/rules.

- **The held end never moves.** It's on the same square after the swing, the surge and the backwash.
- **Boats never pass through one another.** No boat ever shares a square with another boat or an
  obstacle, or leaves the grid. None swings unless the whole block that she sweeps is clear, and no
  surge or backwash takes one to the other side of something in her path.
- **Only a boat that's more than half on dry sand stays.** The backwash leaves such a boat where she
  is, and drags any other that isn't held two squares, or until there's no room.
- **The forecast comes true.** The waves break in the order of the tide that the game began with.
  Each carries every free boat exactly its strength, unless she grounds or is blocked, and does just
  what its preview worked out.
- A boat that's home is never moved by a wave, and a game is won just when all of them are home.
- Recording a result never makes a best result worse.

## What's only tested

- **All that's drawn or said,** including that the forecast on the screen is the game's own. Page
  tests read back the boats, places, shoreline, forecast, preview and scores, and play every beach.
- **The movement between squares.** On generated games, the held end is still and no two hulls
  touch at any of 51 moments in each wave.
- **Which way a boat swings, and which squares of a chart are dry,** by examples.
- **Par and hints.** The solver is compared with a search that tries everything, on two boats and
  five waves, and each beach's par is checked against the solver. Each day's puzzle is solved as
  it's made.
- **Saving,** with reloads, damaged saves and two tabs.

The sound is tested to play without an error, but nobody has listened to it, so it starts switched
off.

## Where things are

| In site/src | What it has |
|-|-|
| rules/ | The game, with no vars or views. Start at wave.stet. The beaches are in levels.stet |
| session.stet | The game that's on the screen, and what the player can do to it |
| scene/ | The picture, and how it moves |
| panels/ | The forecast, the controls, the result, the map and the help |
| words.stet | Positions and previews as sentences, which screen readers get too |

The page uses Stet's look, icons, dialogs and shortcuts. It leaves out extra/undo, because a game is
saved as its list of holds, which is already a history and lasts through a reload. It leaves out
toasts too, because a hint has to stay beside the buttons until the player acts on it.
