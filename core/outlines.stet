// Sums up the parts of a value that a pattern compares, so that an index can find the mail that has
// just those parts.

import ./bytecode { Pattern }
import ./comparison { bytes_per_step }
import ./matching { fits }
import ./store { Store }
import ./values { Value }
import ./words { Word }

// How many of a compared value's own parts count towards its digest.
const max_digested = 32

// A pattern's shape, without the values that it compares with. Many patterns have the same one.
internal type Outline = ignored | compared | tuple(List<Outline>)

// Different values seldom have the same one. If they do, a search just looks at more mail.
internal type Digest = u64

internal fn Outline.of(pattern: Pattern) -> Outline {
  claim result.describes(pattern)

  match pattern {
    :any | :bind(_) => :ignored
    :same(_) | :int(_) | :text(_) | :value(_) => :compared
    :tuple(parts) => :tuple(parts.map(part => Outline.of(part)))
  }
}

// Returns none if the value has another shape. Its work is bounded by the outline's size, however
// large the value is.
internal fn Outline.digest(self, value: Value) -> Digest? {
  match self {
    :ignored => 0
    :compared => digest_of(value)
    :tuple(parts) => {
      items = value.items()
      if value is not :tuple(_) or items.size != parts.size { return none }
      combined(List.filled_by(parts.size, at => parts[at].digest(items[at])))
    }
  }
}

fn combined(parts: [Digest?]) -> Digest? {
  var digest = u64(parts.size)
  for part in parts { digest = mix(digest, try part) }
  digest
}

// Returns a value that matches the pattern.
internal fn example_of(pattern: Pattern, registers: [Word], store: Store) -> Value {
  claim every value: Value {
    if store.is_sound_frame(registers) and fits(pattern, value, registers, store) {
      fits(pattern, result, registers, store)
    }
  }

  match pattern {
    :any | :bind(_) => :int(0)
    :same(register) => store.value_of(registers[register.index])
    :int(number) => :int(number)
    :text(text) => Value.of_text(text)
    :value(value) => value
    :tuple(parts) => {
      var items = List<Value>()
      for done, part in parts {
        invariant items.size == done and every value: Value {
          if store.is_sound_frame(registers) and fits(pattern, value, registers, store) {
            every at in 0..done { fits(parts[at], items[at], registers, store) }
          }
        }

        items.push(example_of(part, registers, store))
      }

      Value.of_items(items)
    }
  }
}

// It takes the outer parts first, so that a large item can't hide the one beside it.
internal fn digest_of(value: Value) -> Digest {
  var digest = surface_of(value), parts = copy value.items().first_items(max_digested), done = 0
  while done < parts.size {
    part = copy parts[done]
    digest = mix(digest, surface_of(part))
    parts.extend(part.items().first_items(max_digested - parts.size))
    done += 1
  }

  digest
}

fn surface_of(value: Value) -> Digest {
  match value {
    :int(number) => mix(1, u64.wrap(number))
    :text(text) => mix(2, surface_of_bytes(text.value.bytes))
    :bytes(bytes) => mix(3, surface_of_bytes(bytes.value))
    :pid(pid) => mix(4, (u64(pid.slot) << 32) | u64(pid.generation))
    :ref(ref) => mix(5, u64.wrap(ref.serial))
    :tuple(_) => mix(6, u64(value.items().size))
  }
}

fn surface_of_bytes(bytes: [u8]) -> Digest {
  var digest = u64(bytes.size)
  for chunk in bytes.first_items(bytes_per_step).chunks(8) {
    digest = mix(digest, chunk.load_le64_padded())
  }

  digest
}

fn mix(digest: Digest, next: u64) -> Digest { scramble(scramble(digest) ^ next) }

// No two numbers have the same result.
fn scramble(bits: u64) -> u64 {
  product = bits *% 0x9e37_79b9_7f4a_7c15
  product ^ (product >> 32)
}

// The claims above are written in terms of these, which are never compiled.

internal spec fn Outline.describes(self, pattern: Pattern) -> Bool {
  match pattern {
    :any | :bind(_) => self is :ignored
    :same(_) | :int(_) | :text(_) | :value(_) => self is :compared
    :tuple(parts) => self is :tuple(outlines)
      and outlines.size == parts.size
      and every at in 0..parts.size { outlines[at].describes(parts[at]) }
  }
}

internal proof fn matches_have_one_digest(
  outline: Outline,
  pattern: Pattern,
  a: Value,
  b: Value,
  registers: [Word],
  store: Store,
) {
  require outline.describes(pattern),
    fits(pattern, a, registers, store),
    fits(pattern, b, registers, store)
  claim outline.digest(a) == outline.digest(b)

  if outline is :tuple(outlines) and pattern is :tuple(parts) {
    prove every at in 0..parts.size {
      outlines[at].digest(a.items()[at]) == outlines[at].digest(b.items()[at])
    } by {
      matches_have_one_digest(
        outlines[at],
        parts[at],
        a.items()[at],
        b.items()[at],
        registers,
        store,
      )
    }
  }
}
