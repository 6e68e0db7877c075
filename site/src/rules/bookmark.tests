import ./helpers { Pick }

test "a game that's saved as text is read back as the same game" (number: u8, picks: List<Pick>) {
  stage = Stage.beach(number % 12)
  var game = Game(stage.puzzle())
  for pick in picks { _ = game.play(pick.hold_in(game.bay())) }

  saved = json.decode<Bookmark>(json.encode(Bookmark { stage: stage.id(), holds: game.holds() }))
  expect saved.read_stage() == stage and saved.read_attempt().game == game
}

test "so are the waves ahead and the help" (
  number: u8,
  picks: List<Pick>,
  undone: u8,
  is_helped: Bool,
) {
  stage = Stage.beach(number % 12)
  var played = Attempt(stage.puzzle())
  for pick in picks { _ = played.play(pick.hold_in(played.game.bay())) }

  played.undo(undone % 8)
  if is_helped { played.note_help() }
  var bookmark = Bookmark {}
  bookmark.keep(stage.id(), played)
  expect json.decode<Bookmark>(json.encode(bookmark)).read_attempt() == played
  expect Bookmark.salvage(json.encode(bookmark)) == bookmark
}

test "a game whose help can't be read is helped, unless it has no wave" {
  holds = `[{"boat":0,"end":"bow"}]`
  (played, extras, is_helped) = each(
    (holds, `{"is_helped":"no"}`, true),
    ("[]", "\{\"ahead\":{holds},\"is_helped\":0}", true),
    ("[]", "7", false),
    (holds, `{"ahead":7,"is_helped":false}`, false),
  )
  text = "\{\"stage\":\"Joal\",\"holds\":{played},\"extras\":\{\"Joal\":{extras}}}"
  expect Bookmark.salvage(text)?.read_attempt().is_helped == is_helped
}

test "an old game is helped just if it has a wave played, wherever the player goes next" {
  hold = `{"boat":0,"end":"bow"}`
  var saved = json.decode<Bookmark>(
    "\{\"stage\":\"Joal\",\"holds\":[{hold}],\"elsewhere\":\{\"Djiffer\":[{hold}]}}"
  )
  if each(true, false) { saved.keep("Mbour", Attempt(Stage.beach(4).puzzle())) }
  expect [1, 2, 3, 4].map(number => saved.attempt_at(:beach(number)).is_helped)
    == [false, true, true, false]
}

const two_games = `{"stage":"Joal","holds":[{"boat":0,"end":"bow"}],`
  + `"elsewhere":{"Yoff":[{"boat":3,"end":"stern"}]},`
  + `"extras":{"Joal":{"ahead":[{"boat":1,"end":"bow"}],"is_helped":false}}}`

test "neither spaces nor a repeated name lose a game" {
  text = each(" {json.pretty(two_games)}\n", two_games.replace(`"Yoff":`, `"Yoff":7,"Yoff":`))
  expect Bookmark.salvage(text) == json.decode<Bookmark>(two_games)
}

test "whichever letter of a save is changed, what's salvaged is intact" {
  at = each(0..two_games.size)
  text = two_games[..at] + each("", "9", "\"", "}", ",", "\\") + two_games[at + 1..]
  kept = Bookmark.salvage(text) else {
    expect json.parse(text) fails _
    return
  }

  expect Bookmark.salvage(json.encode(kept)) == kept
}
