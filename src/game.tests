test "a player who stops reading is told that news was lost" {
  var game = Game(1)
  game.join("ann")
  for _ in 0..1000 {
    game.join("bo")
    game.leave("bo")
  }

  news = game.take_news("ann")
  expect news.size < max_news_size + 100
  expect news.starts_with("* You fell behind") and news.ends_with("* bo drifts away.\n")
  expect not game.has_news("ann")
}
