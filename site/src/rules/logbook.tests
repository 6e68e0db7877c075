import ./boat { End }

data Pick { boat: u8, end: End }

test "a game that's saved as text is read back as the same game" (number: u8, picks: List<Pick>) {
  stage = Stage.beach(number % 12)
  var game = Game(stage.puzzle())
  for pick in picks {
    _ = game.play(Hold { boat: pick.boat % game.bay().boats.size, end: pick.end })
  }

  saved = json.decode<Bookmark>(json.encode(Bookmark { stage: stage.id(), holds: game.holds() }))
  expect saved.read_stage() == stage and saved.read_game() == game
}
