// Random choices for the tests that generate blazons. Each such file adds methods of its own.
import random

pub data Dice { rng: random.Rng }

pub fn Dice.new(seed: u32) -> Dice { Dice { rng: random.new(seed) } }
pub fn Dice.pick<T: Copy>(edit self, choices: [T]) -> T { choices[@rng.below(choices.size)] }
pub fn Dice.chance(edit self, one_in: Int) -> Bool { @rng.below(one_in) == 0 }
