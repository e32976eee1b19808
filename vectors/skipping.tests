import random

test "any set of characters is taken out of any bytes" (seed: u64) {
  var rng = random.new(seed), is_skipped = [false; 128]
  for _ in 0..=rng.below([3, 100, 2000][rng.below(3)]) { is_skipped[rng.below(128)] = true }
  skipper = Skipper.find(is_skipped) else panic("something is skipped")

  (size, limit) = (rng.below(400), [128, 256][rng.below(2)])
  text = List.filled_by(size, _ => u8(rng.below(limit)))

  // The list may still hold another block, of any size.
  var kept = List.filled(rng.below(400), u8(0))
  skipper.sift(text, edit kept)
  expect kept == text.filter(character => is_skipped.get(character) != true)
}

expect Skipper.find([false; 128]) is none
