import ./boat { End }

data Pick { boat: u8, end: End }

test "a game that's saved as text is read back as the same game" (number: u8, picks: List<Pick>) {
  stage = Stage.beach(number % 12)
  var game = Game(stage.puzzle())
  for pick in picks {
    _ = game.play(Hold { boat: pick.boat % game.bay().boats.size, end: pick.end })
  }

  saved = json.decode<Bookmark>(json.encode(Bookmark { stage: stage.id(), holds: game.holds() }))
  expect saved.read_stage() == stage and saved.read_attempt().game == game
}

test "the waves ahead are saved too" (number: u8, picks: List<Pick>, undone: u8) {
  stage = Stage.beach(number % 12)
  var played = Attempt(stage.puzzle())
  for pick in picks {
    _ = played.play(Hold { boat: pick.boat % played.game.bay().boats.size, end: pick.end })
  }

  played.undo(undone % 8)
  var bookmark = Bookmark {}
  bookmark.keep(stage.id(), played)
  expect json.decode<Bookmark>(json.encode(bookmark)).read_attempt() == played
}
