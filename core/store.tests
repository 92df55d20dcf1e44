import random
import ./random_programs { Dice }

test "values come out as they went in, and leave nothing behind" (seed: u32) {
  var dice = Dice { rng: random.new(seed) }, store = Store.new(), held = List<(Word, Value)>()
  for _ in 0..60 {
    fresh = dice.value()
    held.push((store.word_of(fresh), fresh))
    (word, value) = held.swap_remove(dice.below(held.size))
    expect store.newest_ref(word) == value.newest_ref() and store.value_of(word) == value
    match dice.below(4) {
      0 => store.release(word)
      1 => expect store.into_value(word) == value
      2 => held.push((store.into_item(word), value))
      else => held.extend([(word, value), (store.duplicate(word), value)])
    }
  }

  expect store.is_empty() == held.all(((word, _)) => not word.is_owner())
  for (word, value) in held { expect store.into_value(word) == value }
  expect store.is_empty()
}

test "any integer or text comes out as it went in" (number: Int, texts: List<Text>) {
  var store = Store.new()
  for value in texts.map(text => Value.of_text(text)) + [Value.int(number)] {
    expect store.into_value(store.word_of(value)) == value
  }
}

test "short texts with the same hash aren't confused" {
  var store = Store.new()
  for number in 0..1000 {
    text = Value.of_text("{number % 300}")
    expect store.into_value(store.word_of(text)) == text
  }
}
