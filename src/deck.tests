import ./ride { Ride }

test "no two scenes have the same title" {
  expect Set.of(scenes.map(scene => scene.title)).size == scenes.size
}

test "a scene needs some facts and changes others, in a different way on the return trip" {
  for scene in scenes {
    expect not scene.needs.is_empty() and scene.out.changes != scene.back.changes
    for changes in [scene.out.changes, scene.back.changes] {
      things = (scene.needs + changes).map(fact => fact.thing)
      expect not changes.is_empty() and Set.of(things).size == things.size
    }
  }
}

fn fits_in_order(row: [Scene]) -> Bool {
  var ride = Ride()
  for position, scene in row {
    ride.insert(position, scene) catch _ { return false }
  }

  true
}

test "every scene can open a ride, or follow one that can" {
  for scene in scenes {
    expect fits_in_order([scene]) or scenes.any(first => fits_in_order([first, scene]))
  }
}
