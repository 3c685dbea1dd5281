test "a story is for its own keys at its own table, for just 30 minutes" {
  var archive = Archive()
  now = Clock.monotonic()
  archive.keep("castle", ["ann", "bob"], "story", now)
  expect archive.story_for("castle", each("ann", "bob"), now + 30m - 1us) == "story"
  expect archive.story_for("castle", "ann", now + 30m) is none
  expect archive.story_for("castle", each("cy", "an", ""), now) is none
  expect archive.story_for("tower", "ann", now) is none
  expect archive.story_for("castlea", "nn", now) is none
}

test "the 5,000 newest stories are kept, and a key's last one outlasts its first" {
  var archive = Archive()
  now = Clock.monotonic()
  archive.keep("castle", ["ann", "bob"], "first", now)
  archive.keep("castle", ["bob"], "second", now)
  for game in 2..5000 { archive.keep("tower", ["key{game}"], "flood", now) }
  expect archive.story_for("castle", "ann", now) == "first"

  archive.keep("tower", ["one-more"], "flood", now)
  expect archive.story_for("castle", "ann", now) is none
  expect archive.story_for("castle", "bob", now) == "second"

  archive.keep("tower", ["two-more"], "flood", now)
  expect archive.story_for("castle", "bob", now) is none
  expect archive.stories.size() == 5000 and archive.last_games.size() == 5000
}
