// Compares values a step at a time. A process can make a value that's a million deep, or has 2^60
// parts, so comparing one in a single step could overflow the stack or stall every other process.

import ./values { Value }

// How much of a text or of bytes is compared in one step.
internal const bytes_per_step = 256

// Enough for a key or a tag that's a small tuple.
const quick_steps = 16

internal type Verdict = same | different | unsure

// Two values of the same kind and size, which are equal up to an item or a byte.
type Pair { left: Value, right: Value, done: Size }
  claim are_alike(@left, @right) and @done < size_of(@left)

// The work that's left, which can be kept from one turn to the next.
internal type Comparison { pairs: List<Pair> }

// Says what can be told in one step.
internal inline fn glance(left: Value, right: Value) -> Verdict {
  claim result.allows(left == right)
  claim if result == :unsure { are_alike(left, right) and size_of(left) > 0 }

  match left {
    :int(a) => verdict(right is :int(b) and a == b)
    :pid(a) => verdict(right is :pid(b) and a == b)
    :ref(a) => verdict(right is :ref(b) and a == b)
    :text(a) => if right is :text(b) { glance_at_bytes(a.value, b.value) } else { :different }
    :bytes(a) => if right is :bytes(b) { glance_at_bytes(a.value, b.value) } else { :different }
    :tuple(_) => {
      size = left.items().size
      if right is not :tuple(_) or right.items().size != size { return :different }
      if size == 0 { :same } else { :unsure }
    }
  }
}

internal fn verdict(is_same: Bool) -> Verdict {
  if is_same { :same } else { :different }
}

fn glance_at_bytes(left: [u8], right: [u8]) -> Verdict {
  if left.size == right.size and left.size > bytes_per_step { return :unsure }
  verdict(left == right)
}

// Returns true if a few steps show that the values are equal.
internal fn is_quickly_equal(left: Value, right: Value) -> Bool {
  claim if result { left == right }

  if glance(left, right) != :unsure { return glance(left, right) == :same }
  var comparison = Comparison.new(), fuel = quick_steps
  comparison.add_if_unsure(left, right)
  comparison.advance(edit fuel) == true
}

internal fn Comparison.new() -> Comparison { Comparison { pairs: [] } }

// Adds two values that have to be equal, if a glance can't tell.
internal fn Comparison.add_if_unsure(edit self, left: Value, right: Value) {
  claim @is_equal() == ((old self).is_equal() and (glance(left, right) != :unsure or left == right))

  if glance(left, right) == :unsure { @pairs.push(Pair { left, right, done: 0 }) }
}

// Returns whether all the pairs are equal, or none if the fuel ran out first. The caller has paid
// for one step, so even a budget of 1 makes progress.
internal fn Comparison.advance(edit self, edit fuel: Int) -> Bool? {
  claim if result is none { fuel == 0 }
  claim (result else @is_equal()) == (old self).is_equal()

  loop {
    // No step changes the answer, which is why it can pause after any of them.
    invariant @is_equal() == (old self).is_equal()

    if not @step() { return false }
    if @pairs.is_empty() { return true }
    if fuel == 0 { return none }
    fuel -= 1
  }
}

// Returns false if it finds a difference.
fn Comparison.step(edit self) -> Bool {
  claim (old self).is_equal() == (result and @is_equal())

  pair = @pairs.pop() else return true
  if pair.left is :tuple(_) {
    (left, right) = (copy pair.left.items()[pair.done], copy pair.right.items()[pair.done])
    if pair.done + 1 < pair.left.items().size { @pairs.push(Pair { ..pair, done: pair.done + 1 }) }
    @add_if_unsure(left, right)
    return glance(left, right) != :different
  }

  size = bytes_of(pair.left).size
  end = min(pair.done + bytes_per_step, size)
  is_same = bytes_of(pair.left)[pair.done..end] == bytes_of(pair.right)[pair.done..end]
  if end < size { @pairs.push(Pair { ..pair, done: end }) }
  is_same
}

fn bytes_of(value: Value) -> [u8] {
  match value {
    :text(text) => text.value.bytes
    :bytes(bytes) => bytes.value[..]
    else => panic("a glance settles every other kind of value")
  }
}

// The claims above are written in terms of these, which are never compiled.

// Whether a verdict is right, or else unsure.
internal spec fn Verdict.allows(self, truth: Bool) -> Bool {
  self == :unsure or (self == :same) == truth
}

// The answer that it's going to give.
internal spec fn Comparison.is_equal(self) -> Bool {
  every pair in @pairs { pair.rest_is_equal() }
}

spec fn Pair.rest_is_equal(self) -> Bool {
  match (@left, @right) {
    (:text(a), :text(b)) => a.value.bytes[@done..] == b.value.bytes[@done..]
    (:bytes(a), :bytes(b)) => a.value[@done..] == b.value[@done..]
    else => @left.items()[@done..] == @right.items()[@done..]
  }
}

spec fn are_alike(left: Value, right: Value) -> Bool {
  size_of(left) == size_of(right)
    and (left, right) is (:text(_), :text(_)) | (:bytes(_), :bytes(_)) | (:tuple(_), :tuple(_))
}

spec fn size_of(value: Value) -> Int {
  match value {
    :text(text) => text.size
    :bytes(bytes) => bytes.size
    else => value.items().size
  }
}
