test "six hens are easy to keep" {
  var game = Game(each(0..20))
  game.finish_day()
  expect game.is_basket_full() and game.basket().size == 6
}

test "the top hen is the first to finish her meal" {
  var game = Game(each(0..5))
  while game.birds.all(bird => bird.has_need(:food)) { game.pass_minute() }
  expect game.birds.filter(bird => not bird.has_need(:food)).map(bird => bird.hen) == [:duchess]
}

test "nobody lays without a dust bath" {
  var game = Game(1)
  game.put_away(game.yard.all_of(:bath)[0].id)
  game.finish_day()
  expect game.basket().is_empty() and game.birds.all(bird => bird.needs() == [:bath])
}

test "a hen stops eating when her dish is taken away" {
  var game = Game(1)
  while game.birds[0].eaten < 10 { game.pass_minute() }
  for dish in game.yard.all_of(:dish) { game.put_away(dish.id) }
  game.finish_day()
  expect game.birds[0].eaten == 10
}

test "morning comes only after night, and brings an empty basket" {
  var game = Game(1)
  game.finish_day()
  game.begin_next_day()
  game.begin_next_day()
  expect game.day == 2 and game.basket().is_empty() and game.eggs.laid.size == 6
}

test "the shed gives out only what it has" {
  var game = Game(1)
  screen = game.place(:screen, Point(300, 300)) else panic("the shed starts with a screen")
  expect game.place(:screen, Point(400, 300)) is none
  game.put_away(screen)
  expect game.spare(:screen) == 1
}
