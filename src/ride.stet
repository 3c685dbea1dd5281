// The row of scenes, and the rule that it has to make sense in both directions.
//
// A ride of n scenes has 2n steps. Steps 0 to n - 1 go out through the scenes, the car stalls, and
// steps n to 2n - 1 roll back through them, starting with the last scene.
import ./castle { Castle, Fact, is_true_after, is_true_at_first }

// What a scene does as the car passes it in one direction.
pub data Effect { changes: List<Fact>, story: Text }

// A scene has the same needs in both directions.
pub data Scene { title: Text, needs: List<Fact>, out: Effect, back: Effect }

pub type Ride { pub readonly scenes: List<Scene> = [] }
  // No ride exists in which a scene lacks something, going out or rolling back.
  claim makes_sense(@scenes)

// The first place where a row of scenes stops making sense.
pub data Break { step: Int, scene: Scene, position: Int, is_rolling_back: Bool, lacks: Fact }

pub fn Ride.new() -> Ride {
  claim result.scenes.is_empty()

  Ride {}
}

// Puts `scene` at `position`, which counts from 0, unless that would break the ride.
pub fn Ride.insert(edit self, position: Int, scene: Scene) fails Break {
  require 0 <= position <= @scenes.size
  spec wanted = (old @scenes)[..position] + [scene] + (old @scenes)[position..]
  claim succeeds == makes_sense(wanted)
  claim @scenes == if succeeds { wanted } else { old @scenes }
  claim if fails Break(broken) { is_first_break(wanted, broken) }

  var scenes = @scenes
  scenes.insert(position, scene)
  if first_break(scenes) is some(broken) { fail broken }
  @scenes = scenes
}

// Whether `insert` would take the scene.
pub fn Ride.has_room_for(self, position: Int, scene: Scene) -> Bool {
  require 0 <= position <= @scenes.size
  claim result == makes_sense(@scenes[..position] + [scene] + @scenes[position..])

  var trial = self
  trial.insert(position, scene) catch _ { return false }
  true
}

fn first_break(scenes: [Scene]) -> Break? {
  claim (result is none) == makes_sense(scenes)
  claim if result is some(broken) { is_first_break(scenes, broken) }

  var castle = Castle.opening()
  for step in 0..2 * scenes.size {
    invariant every fact: Fact { castle.has(fact) == is_true_before(scenes, step, fact) }
    invariant every earlier in 0..step { has_needs(scenes, earlier) }

    Pass { scene, position, is_rolling_back, effect } = pass_at(scenes, step)
    if scene.needs.first_where(need => not castle.has(need)) is some(lacks) {
      return Break { step, scene, position, is_rolling_back, lacks }
    }

    castle.apply(effect.changes)
  }

  none
}

// One step of a ride.
pub data Pass { scene: read Scene, position: Int, is_rolling_back: Bool, effect: read Effect }

pub fn pass_at(scenes: [Scene], step: Int) -> Pass {
  require 0 <= step < 2 * scenes.size

  is_rolling_back = step >= scenes.size
  position = if is_rolling_back { 2 * scenes.size - 1 - step } else { step }
  scene = scenes[position]
  Pass {
    scene,
    position,
    is_rolling_back,
    effect: if is_rolling_back { scene.back } else { scene.out },
  }
}

// The castle as it is when the car has made `steps` steps.
pub fn Ride.castle_after(self, steps: Int) -> Castle {
  require 0 <= steps <= 2 * @scenes.size
  claim every fact: Fact { result.has(fact) == is_true_before(@scenes, steps, fact) }

  var castle = Castle.opening()
  for step in 0..steps { castle.apply(pass_at(@scenes, step).effect.changes) }

  castle
}

pub fn Ride.castle_at_stall(self) -> Castle { @castle_after(@scenes.size) }

pub fn Ride.castle_at_end(self) -> Castle { @castle_after(2 * @scenes.size) }

// The rule, as the claims state it. The code above calls none of these.

pub spec fn makes_sense(scenes: [Scene]) -> Bool {
  every step in 0..2 * scenes.size { has_needs(scenes, step) }
}

spec fn has_needs(scenes: [Scene], step: Int) -> Bool {
  every need in scenes[position_at(scenes, step)].needs { is_true_before(scenes, step, need) }
}

spec fn position_at(scenes: [Scene], step: Int) -> Int { min(step, 2 * scenes.size - 1 - step) }

pub spec fn is_true_before(scenes: [Scene], step: Int, fact: Fact) -> Bool {
  if step <= 0 or step > 2 * scenes.size { return is_true_at_first(fact) }
  scene = scenes[position_at(scenes, step - 1)]
  changes = if step <= scenes.size { scene.out.changes } else { scene.back.changes }
  is_true_after(changes, fact, is_true_before(scenes, step - 1, fact))
}

pub spec fn is_first_break(scenes: [Scene], broken: Break) -> Bool {
  0 <= broken.step < 2 * scenes.size
    and broken.position == position_at(scenes, broken.step)
    and broken.is_rolling_back == (broken.step >= scenes.size)
    and broken.scene == scenes[broken.position]
    and broken.scene.needs.has(broken.lacks)
    and broken.scene.needs.first_where(need => not is_true_before(scenes, broken.step, need))
      == broken.lacks
    and not is_true_before(scenes, broken.step, broken.lacks)
    and every earlier in 0..broken.step { has_needs(scenes, earlier) }
}
