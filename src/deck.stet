// The scene cards.
//
// A story may rely on its scene's needs, but not on any other fact. So it tells of the cause, and
// leaves the narrator to say what came of it.
import ./castle { Fact }
import ./ride { Effect, Scene }

fn effect(take changes: List<Fact>, take story: Text) -> Effect { Effect { changes, story } }

pub const scenes: List<Scene> = [
  Scene {
    title: "The Tiptoeing Thief",
    needs: [:dragon_asleep],
    out: effect(
      [:crown_stolen],
      "A thief tiptoes past the sleeping dragon, toward the royal cushion.",
    ),
    back: effect([:gate_open], "The thief tiptoes backward to the gate and picks the lock."),
  },
  Scene {
    title: "The Mighty Snore",
    needs: [:dragon_asleep],
    out: effect([:torches_out], "The dragon lets out a snore like a gale."),
    back: effect(
      [:gate_shut, :torches_lit],
      "The dragon snores in again, tugging at doors and snorting sparks.",
    ),
  },
  Scene {
    title: "The Sleepwalker",
    needs: [:dragon_asleep],
    out: effect([:moat_dry], "The dragon sleepwalks to the moat, dreaming of soup."),
    back: effect([:prince_frog], "Still asleep, the dragon mumbles a very old curse."),
  },
  Scene {
    title: "Raiding the Hoard",
    needs: [:dragon_asleep],
    out: effect([:crown_safe], "A page searches the sleeping dragon's hoard for royal property."),
    back: effect([:prince_human], "The page digs deeper, and finds a bottle marked UNFROG."),
  },
  Scene {
    title: "Dragon Hiccups",
    needs: [:dragon_awake],
    out: effect([:torches_lit, :moat_dry], "The dragon has hiccups, and each one is a fireball."),
    back: effect([:gate_open], "One last hiccup sends the dragon tail first at the gate."),
  },
  Scene {
    title: "A Sad Story",
    needs: [:dragon_awake],
    out: effect([:moat_full], "A bard tells the dragon a sad story, and it weeps buckets."),
    back: effect(
      [:crown_stolen],
      "To cheer itself up, the dragon goes looking for something shiny.",
    ),
  },
  Scene {
    title: "The Cannonball",
    needs: [:dragon_awake],
    out: effect([:moat_dry], "The dragon takes a running jump at the moat."),
    back: effect(
      [:crown_safe],
      "The dragon shakes itself off, and all sorts of valuables fall out.",
    ),
  },
  Scene {
    title: "The Battering Ram",
    needs: [:gate_shut],
    out: effect([:dragon_awake], "Twelve Vikings pound on the shut gate with a ram."),
    back: effect(
      [:moat_dry],
      "The Vikings back up for another run, and trip over the moat's plug.",
    ),
  },
  Scene {
    title: "The Pushy Peddler",
    needs: [:gate_shut],
    out: effect(
      [:prince_frog],
      "A peddler slides a free potion under the shut gate, for the prince.",
    ),
    back: effect([:torches_lit], "Still locked out, the peddler demonstrates her fireworks."),
  },
  Scene {
    title: "Carol Singers",
    needs: [:gate_shut],
    out: effect([:dragon_asleep], "Outside the shut gate, carolers begin a ninety-verse lullaby."),
    back: effect(
      [:torches_out, :moat_full],
      "Nobody lets the carolers in, so they sing up a rainstorm.",
    ),
  },
  Scene {
    title: "The Mole Gang",
    needs: [:gate_shut],
    out: effect([:crown_stolen], "Foiled by the shut gate, a gang of moles digs for the treasury."),
    back: effect([:dragon_awake], "The moles dig back out, and come up under something scaly."),
  },
  Scene {
    title: "The Fire Drill",
    needs: [:gate_shut],
    out: effect(
      [:moat_dry],
      "The guards practice on the shut gate, with every bucket that the moat holds.",
    ),
    back: effect(
      [:torches_lit],
      "The sergeant looks at the shut gate, and decides that a drill needs real fire.",
    ),
  },
  Scene {
    title: "The Royal Parade",
    needs: [:gate_open],
    out: effect(
      [:dragon_awake, :torches_lit],
      "A parade pours through the open gate, all trombones and fire-eaters.",
    ),
    back: effect(
      [:crown_safe],
      "The parade marches out backward, and the sheriff searches every tuba.",
    ),
  },
  Scene {
    title: "Fairy Godmother",
    needs: [:gate_open],
    out: effect([:prince_human], "A fairy godmother breezes in at the open gate, undoing curses."),
    back: effect([:dragon_asleep], "The godmother breezes out again, spilling sleeping dust."),
  },
  Scene {
    title: "The Stray Goat",
    needs: [:gate_open],
    out: effect([:moat_dry], "A goat wanders in at the open gate, and eats the moat's plug."),
    back: effect(
      [:prince_frog],
      "The goat wanders out, burping bits of a spell book at the prince.",
    ),
  },
  Scene {
    title: "Shadow Puppets",
    needs: [:torches_lit],
    out: effect(
      [:dragon_asleep],
      "By torchlight, the jester makes shadow sheep for the dragon to count.",
    ),
    back: effect([:gate_shut], "The jester makes a shadow army, and the guards panic."),
  },
  Scene {
    title: "The Spelling Lesson",
    needs: [:torches_lit],
    out: effect([:prince_frog], "By torchlight, an apprentice reads a spell aloud."),
    back: effect([:prince_human], "The apprentice reads the same spell backward."),
  },
  Scene {
    title: "The Giant Moth",
    needs: [:torches_lit],
    out: effect([:gate_open], "A moth the size of a barn sees the torches and charges the gate."),
    back: effect([:crown_stolen], "The moth flaps off, grabbing at anything that glitters."),
  },
  Scene {
    title: "Sausage Night",
    needs: [:torches_lit],
    out: effect(
      [:dragon_awake],
      "The guards toast sausages on the torches. The smell is tremendous.",
    ),
    back: effect([:moat_dry], "The sausages catch fire, and a bucket chain runs to the moat."),
  },
  Scene {
    title: "The Shy Ghost",
    needs: [:torches_out],
    out: effect(
      [:gate_open, :dragon_awake],
      "In the dark, a ghost dares to come out and haul on every chain.",
    ),
    back: effect(
      [:prince_frog],
      "The ghost backs into the prince in the dark, and curses in fright.",
    ),
  },
  Scene {
    title: "A Kiss in the Dark",
    needs: [:torches_out],
    out: effect([:prince_human], "In the dark, a princess kisses everyone, just in case."),
    back: effect(
      [:crown_stolen],
      "Still in the dark, the princess gropes for what she hopes is her hat.",
    ),
  },
  Scene {
    title: "Counting Stars",
    needs: [:torches_out],
    out: effect(
      [:dragon_asleep],
      "With the torches out, the stars appear, and the dragon is told to count them.",
    ),
    back: effect(
      [:crown_safe],
      "A star falls through the dark, and the king wishes on it for his crown.",
    ),
  },
  Scene {
    title: "The Coronation",
    needs: [:crown_safe],
    out: effect([:gate_open], "The crown is carried in, and the whole kingdom is invited to look."),
    back: effect(
      [:prince_frog],
      "The one witch who wasn't invited has a few words for the prince.",
    ),
  },
  Scene {
    title: "Polishing Day",
    needs: [:crown_safe],
    out: effect([:moat_dry], "The butler washes the crown, and rinses it four thousand times."),
    back: effect([:moat_full], "The butler wrings out his sponge."),
  },
  Scene {
    title: "An Early Night",
    needs: [:crown_safe],
    out: effect([:torches_out], "With the crown safe, the queen sends everyone to bed."),
    back: effect([:dragon_awake], "The queen gets up to check on the crown, and treads on a tail."),
  },
  Scene {
    title: "The Wishing Jewel",
    needs: [:crown_safe],
    out: effect(
      [:prince_frog],
      "The king rubs the crown's jewel, and wishes that his son could swim.",
    ),
    back: effect(
      [:torches_out],
      "The king rubs it again, and wishes that nobody could see his nightshirt.",
    ),
  },
  Scene {
    title: "The Tax Inspector",
    needs: [:crown_safe],
    out: effect(
      [:gate_shut],
      "The tax inspector is coming to value the crown. Pretend that nobody's home!",
    ),
    back: effect(
      [:prince_frog],
      "The inspector finds the crown undeclared, and seizes the prince's looks.",
    ),
  },
  Scene {
    title: "Hue and Cry",
    needs: [:crown_stolen],
    out: effect(
      [:gate_shut, :torches_lit],
      "The crown is gone! The sheriff bellows for bolts and lights.",
    ),
    back: effect(
      [:moat_dry],
      "The sheriff has a hunch that the crown is at the bottom of the moat.",
    ),
  },
  Scene {
    title: "The Royal Tantrum",
    needs: [:crown_stolen],
    out: effect([:moat_full], "The king sees the crown's empty cushion, and cries a river."),
    back: effect([:dragon_awake], "The king stops crying and starts screaming."),
  },
  Scene {
    title: "The Bagpipe Lesson",
    needs: [:prince_human],
    out: effect([:dragon_awake], "The prince takes up the bagpipes."),
    back: effect(
      [:torches_out],
      "The prince goes for the high note, and the bag bursts with a mighty gust.",
    ),
  },
  Scene {
    title: "The Elopement",
    needs: [:prince_human, :dragon_asleep],
    out: effect(
      [:gate_open],
      "The prince creeps around the sleeping dragon, with a suitcase and a key.",
    ),
    back: effect([:crown_stolen], "The prince creeps back for something to pawn."),
  },
  Scene {
    title: "The Royal Speech",
    needs: [:prince_human],
    out: effect([:dragon_asleep], "The prince says a few words, and then a few thousand more."),
    back: effect(
      [:gate_open],
      "The prince offers to say it all again, and the crowd storms the exit.",
    ),
  },
  Scene {
    title: "The Heroic Quest",
    needs: [:prince_human],
    out: effect([:crown_safe], "The prince rides out to hunt crown thieves, real or imagined."),
    back: effect([:gate_shut], "The prince gallops home, pursued by a goose."),
  },
  Scene {
    title: "The Frog Chorus",
    needs: [:prince_frog],
    out: effect([:moat_full], "The frog prince leads his new friends in a song for rain."),
    back: effect([:dragon_asleep], "For an encore, the frog prince croaks a lullaby."),
  },
  Scene {
    title: "The Long Tongue",
    needs: [:prince_frog],
    out: effect(
      [:torches_out],
      "The frog prince shoots out his tongue at anything like a firefly.",
    ),
    back: effect(
      [:crown_safe],
      "The frog prince's tongue snaps back, stuck to all that the kingdom has lost.",
    ),
  },
  Scene {
    title: "Moat Pirates",
    needs: [:moat_full],
    out: effect([:crown_stolen], "Pirates sail around the moat, demanding royal headgear."),
    back: effect(
      [:torches_lit, :dragon_awake],
      "The pirates sail back around, firing a flaming salute.",
    ),
  },
  Scene {
    title: "The Log Flume",
    needs: [:moat_full],
    out: effect([:torches_out], "Your car hits the moat, and a wall of water hits the castle."),
    back: effect([:gate_shut], "Your car hits the moat backward, and the wave thumps the gate."),
  },
  Scene {
    title: "Lady of the Moat",
    needs: [:moat_full, :prince_human],
    out: effect(
      [:crown_safe],
      "A hand rises from the moat, and offers the prince a box of lost property.",
    ),
    back: effect(
      [:torches_out],
      "The hand rises again, and splashes the prince for not saying thanks.",
    ),
  },
  Scene {
    title: "The Water Wheel",
    needs: [:moat_full],
    out: effect([:gate_open], "The moat turns a wheel, which winds the chain of the gate."),
    back: effect(
      [:prince_frog],
      "The wheel spins backward, and churns up a cross old water witch.",
    ),
  },
  Scene {
    title: "The Fire Jugglers",
    needs: [:moat_full],
    out: effect([:torches_lit], "Fire jugglers float along the moat on a raft, dropping things."),
    back: effect(
      [:dragon_asleep],
      "The jugglers drift back, swinging a lantern to and fro, to and fro.",
    ),
  },
  Scene {
    title: "The Mud Market",
    needs: [:moat_dry],
    out: effect(
      [:crown_stolen],
      "Goblins set up stalls in the dry moat, and take orders for crowns.",
    ),
    back: effect(
      [:prince_human],
      "The goblins hold a closing sale, with frog cures at half price.",
    ),
  },
  Scene {
    title: "The Stranded Kraken",
    needs: [:moat_dry],
    out: effect(
      [:gate_open, :dragon_awake],
      "Stranded in the dry moat, a kraken tugs at the gate and wails.",
    ),
    back: effect([:torches_out], "The kraken sulks in the mud, and squirts ink at the castle."),
  },
]
