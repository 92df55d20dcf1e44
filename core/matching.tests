import random
import ./random_programs { Dice }

test "words get the verdict that their values would, whether or not they're boxed" (seed: u32) {
  var dice = Dice { rng: random.new(seed) }, store = Store.new(), held = List<(Word, Value)>()
  for _ in 0..8 {
    value = dice.value()
    held.extend([(store.word_of(value), value), (store.item_of(value), value)])
  }

  for (left, left_value) in held {
    for (right, right_value) in held {
      expect compare_words(left, right, store) == glance(left_value, right_value)
    }
  }
}
