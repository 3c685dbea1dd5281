import random

// Fair dice that a seed repeats. The numbers that a test generates for itself lean toward 0.
pub data Dice { rng: random.Rng }

pub Dice is Random {
  fn below(edit self, n: Int) -> Int { @rng.below(n) }

  fn bytes(edit self, n: Int) -> List<u8> { @rng.bytes(n) }
}
