fn scene(title: Str, needs: [Fact], out: [Fact], back: [Fact]) -> Scene {
  Scene {
    title,
    needs: copy needs,
    out: Effect { changes: copy out, story: "" },
    back: Effect { changes: copy back, story: "" },
  }
}

fn thief() -> Scene {
  scene("thief", [:dragon_asleep], [:crown_stolen], [:gate_open])
}

fn bagpipes() -> Scene { scene("bagpipes", [], [:dragon_awake], [:torches_out]) }
fn lullaby() -> Scene { scene("lullaby", [], [], [:dragon_asleep]) }

fn ride_of(scenes: [Scene]) -> Ride {
  var ride = Ride()
  for position, each in scenes { ride.insert(position, each) }
  ride
}

test "a scene has one effect going out, and another rolling back" {
  ride = ride_of([thief()])
  expect ride.castle_at_stall().has(:crown_stolen) and ride.castle_at_stall().has(:gate_shut)
  expect ride.castle_at_end().has(:crown_stolen) and ride.castle_at_end().has(:gate_open)
}

test "a scene is refused if it breaks another in either direction" {
  var ride = ride_of([thief()])
  expect ride.insert(0, bagpipes()) fails Break {
    position: 1,
    is_rolling_back: false,
    lacks: :dragon_asleep,
    ..,
  }

  expect ride.insert(1, bagpipes()) fails Break {
    position: 0,
    is_rolling_back: true,
    lacks: :dragon_asleep,
    ..,
  }

  expect ride.scenes == [thief()]
}

test "a scene in between can undo the harm on the way back" {
  var ride = ride_of([thief(), lullaby()])
  ride.insert(2, bagpipes())
  expect ride.scenes.map(each => each.title) == ["thief", "lullaby", "bagpipes"]
}

test "a scene can break itself, and its first missing need is named" {
  var ride = Ride()
  expect ride.insert(0, scene("picky", [:gate_shut, :moat_dry, :gate_open], [], [])) fails Break {
    step: 0,
    lacks: :moat_dry,
    ..,
  }

  expect ride.insert(0, scene("clumsy", [:gate_shut], [:gate_open], [])) fails Break {
    step: 1,
    is_rolling_back: true,
    lacks: :gate_shut,
    ..,
  }
}

test "rolling back, the first scene to break is the one nearest the stall" {
  var ride = ride_of([thief(), thief()])
  expect ride.insert(2, bagpipes()) fails Break { position: 1, is_rolling_back: true, .. }
}
