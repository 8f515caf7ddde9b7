// Dice for the tests that go through every roll of a draw.

import ./lottery { Dice, Limit }

// Gives these rolls and then 0s, and notes each limit that it's asked for.
pub data LoadedDice { rolls: List<Int>, limits: List<Int> = [] }

pub LoadedDice is Dice {
  fn below(edit self, limit: Limit) -> Int {
    @limits.push(limit)
    @rolls.get(@limits.size - 1) else 0
  }
}
