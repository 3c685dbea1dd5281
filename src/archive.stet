// Keeps the stories of finished games, for players who missed the end.
import sha256
import shared_state { Table, Visitor }

const max_stories = 5000
const keeping_time = 30m

// Keys are found by their hashes, so that the time a search takes gives nothing of a key away.
type KeyHash = [u8; 32]

fn hash_of(table_name: Str, key: Str) -> KeyHash { sha256.sha256("{table_name} {key}") }

data Story { text: Text, ended: MonotonicTime, readers: List<KeyHash> }

// Games are numbered in the order that they end.
pub type Archive {
  stories: Table<Int, Story> = Table(),
  last_games: Table<KeyHash, Int> = Table(),  // the last game that each key finished
  next_game: Int = 0,
}

pub fn Archive.new() -> Archive { Archive {} }

pub fn Archive.visit_tables(edit self, edit visitor: Visitor) {
  @stories.visit(edit visitor)
  @last_games.visit(edit visitor)
}

// Keeps the story of a game that has just ended. It may replace the oldest.
pub fn Archive.keep(edit self, table_name: Str, keys: [Text], take text: Text, now: MonotonicTime) {
  // Each of these keys gets this story for 30 minutes, whatever it got before.
  claim every key in keys {
    every later: MonotonicTime {
      @story_for(table_name, key, later) == if later - now < 30m { some(old text) } else { none }
    }
  }

  // Any other key keeps what it had, unless that was 5,000 games ago.
  claim every hash: KeyHash {
    keys.any(key => hash_of(table_name, key) == hash)
      or @last_games.get(hash) == (old @last_games).get(hash)
      or (@last_games.get(hash) is none and (old @last_games).get(hash) == old @next_game - 5000)
  }

  claim @next_game == old @next_game + 1
  claim every game: Int {
    game == old @next_game
      or game == old @next_game - 5000
      or @stories.get(game) == (old @stories).get(game)
  }

  @forget(@next_game - max_stories)
  readers = keys.map(key => hash_of(table_name, key))
  spec before = @last_games
  for at, reader in readers {
    invariant every hash: KeyHash {
      @last_games.get(hash)
        == if readers[..at].has(hash) { some(@next_game) } else { before.get(hash) }
    }

    @last_games.put(reader, @next_game)
  }

  @stories.put(@next_game, Story { text, ended: now, readers })
  @next_game += 1
}

fn Archive.forget(edit self, game: Int) {
  claim @next_game == old @next_game
  claim every other: Int {
    other == game or @stories.get(other) == (old @stories).get(other)
  }

  claim @has_lost_only(old self, game)

  story = @stories.get(game) else return
  for reader in story.readers {
    invariant @has_lost_only(old self, game)

    if @last_games.get(reader) == game { @last_games.remove(reader) }
  }

  @stories.remove(game)
}

// The story and verdicts of the last game that this key finished, if they're still kept.
pub fn Archive.story_for(self, table_name: Str, key: Str, now: MonotonicTime) -> Text? {
  story = @stories.at(try @last_games.get(hash_of(table_name, key)))
  if now - story.ended < keeping_time { story.text } else { none }
}

// Only keys whose last game was this one have lost anything.
spec fn Archive.has_lost_only(self, before: Archive, game: Int) -> Bool {
  every hash: KeyHash {
    @last_games.get(hash) == before.last_games.get(hash)
      or (@last_games.get(hash) is none and before.last_games.get(hash) == game)
  }
}
