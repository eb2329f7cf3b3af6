test "a player who stops reading is told that news was lost" {
  var game = Game(1)
  game.join("ann")
  for _ in 0..1000 {
    game.join("bo")
    game.leave("bo")
  }

  text = game.take_news("ann")
  expect text.size < max_news_size + 100
  expect text.starts_with("* You fell behind") and text.ends_with("* bo drifts away.\n")
  expect not game.has_news("ann")
}
