// Returns a number from 0 up to 1 that looks random, but depends only on its arguments. Unlike a
// generator's, the answers don't depend on the order of the questions, so a town's history is the
// same whichever wall it does first.
pub fn roll(seed: Int, first: Int, second: Int = 0) -> F64 {
  claim 0.0 <= result <= 0.9999999999

  F64(stir(stir(stir(0x9e3779b9, seed), first), second)) / 4294967296.0
}

pub fn between(low: F64, high: F64, seed: Int, first: Int, second: Int = 0) -> F64 {
  low + (high - low) * roll(seed, first, second)
}

fn stir(state: u32, value: Int) -> u32 {
  var bits = (state ^ u32.wrap(value)) *% 0x85ebca6b
  bits = (bits ^ (bits >> 15)) *% 0xc2b2ae35
  bits ^ (bits >> 13)
}

test "rolls fall evenly between 0 and 1" {
  var tenths = [0; 10]
  for index in 0..10_000 {
    tenths[(roll(7, index) * 10.0).floor().to_int_clamped()] += 1
  }

  expect tenths.all(count => 900 < count < 1100)
}
