// Says which of a mailbox's letters hold each ref, so that a search can skip the others.
//
// Most mailboxes never need one. It's only begun once searches have turned down more letters than
// the mailbox has, and then the oldest letter that it lacks is added for each one more. So a letter
// costs about two steps, and no step does much work.
//
// A ref isn't enough if much mail shares it. So if searches turn down as many letters again among
// those that it has, it learns their clauses' outlines and starts over. From then on it also says
// which letters have each digest.

import sorted { SortedMap }
import ./outlines { Digest, Outline }
import ./values { Value }

// A letter is listed under the serial number of each of its refs, and may be under these too.
const too_many_refs = 0
const notice = -1

fn heading_of(digest: Digest) -> Int { -2 - Int(digest >> 2) }

type Contents {
  // Each key is a heading and a position.
  entries: SortedMap<(Int, Int), ()> = SortedMap.new(),
  outlines: List<Outline> = [],
}
  claim @entries.is_valid()

internal type RefIndex {
  contents: Box<Contents>? = none,

  // It has the letters before this position.
  internal readonly end: Size = 0,

  // How many letters were turned down without adding one.
  misses: Size = 0,

  // How many of those that it has were turned down, since it was last time to learn.
  false_leads: Size = 0,
}

internal fn RefIndex.new() -> RefIndex { RefIndex {} }

internal inline fn RefIndex.outlines(self) -> [Outline] {
  if @contents is some(contents) { contents.outlines } else { [] }
}

// Notes that a letter that it lacks was turned down, and returns true if it's time to add one.
internal inline fn RefIndex.count_miss(edit self, mailbox_end: Size) -> Bool {
  claim identical(self, RefIndex { ..old self, misses: @misses })

  if @misses >= mailbox_end { return true }
  @misses += 1
  false
}

// Notes that a letter that it has was turned down, and returns true if it's time to learn.
internal inline fn RefIndex.count_false_lead(edit self, mailbox_end: Size) -> Bool {
  claim identical(self, RefIndex { ..old self, false_leads: @false_leads })

  @false_leads = if @false_leads >= mailbox_end { 0 } else { @false_leads + 1 }
  @false_leads == 0
}

internal fn RefIndex.learn(edit self, take outline: Outline) {
  claim @end == 0 or identical(self, old self)

  if @outlines().has(outline) { return }
  @contents = Box.of(Contents { outlines: @outlines() + [outline] })
  @end = 0
}

// Adds the oldest letter that it lacks.
internal fn RefIndex.add(edit self, position: Size, value: Value, is_notice: Bool) {
  claim @end == position + 1 and @lists(position, value, is_notice)
  claim @keeps_others(old self, position) and @outlines() == (old self).outlines()

  if @contents is none { @contents = Box.of(Contents {}) }
  edit contents = @contents else panic("it has just been set")
  all = headings(value, is_notice, contents.outlines)
  edit entries = contents.entries
  for done, heading in all {
    invariant entries.is_valid() and every at in 0..done { entries.has((all[at], position)) }

    _ = entries.put((heading, position), ())
  }

  @end = position + 1
}

internal fn RefIndex.remove(edit self, position: Size, value: Value, is_notice: Bool) {
  claim @end == old @end and @keeps_others(old self, position)
  claim @outlines() == (old self).outlines()

  edit contents = @contents else panic("the letter was added")
  all = headings(value, is_notice, contents.outlines)
  edit entries = contents.entries
  for heading in all { _ = entries.remove((heading, position)) }
}

fn headings(value: Value, is_notice: Bool, outlines: [Outline]) -> List<Int> {
  claim if is_notice { result.has(notice) }
  claim result.has(too_many_refs) or every serial: Int {
    if value.holds_serial(serial) { result.has(serial) }
  }

  claim every outline in outlines {
    if outline.digest(value) is some(digest) { result.has(heading_of(digest)) }
  }

  var found = value.refs() else [too_many_refs]
  if is_notice { found.push(notice) }
  for outline in outlines {
    if outline.digest(value) is some(digest) { found.push(heading_of(digest)) }
  }

  found
}

// Notes that the mailbox now ends here. If it has shrunk a lot, the index gives its memory back.
internal inline fn RefIndex.limit_to(edit self, end: Size) {
  @end = min(@end, end)
  if @misses > 4 * end { @clear() }
}

internal inline fn RefIndex.clear(edit self) { self = RefIndex.new() }

// These three return the first position, from `from` on, that may have such a letter.
internal fn RefIndex.next_with_ref(self, serial: Int, from: Size) -> Size {
  claim from <= result <= max(from, @end)
  claim every at in from..result { not @has(serial, at) and not @has(too_many_refs, at) }

  min(@next_under(serial, from), @next_under(too_many_refs, from))
}

internal fn RefIndex.next_notice(self, from: Size) -> Size { @next_under(notice, from) }

// The digest has to be by one of its outlines.
internal fn RefIndex.next_with_digest(self, digest: Digest, from: Size) -> Size {
  @next_under(heading_of(digest), from)
}

fn RefIndex.next_under(self, heading: Int, from: Size) -> Size {
  claim from <= result <= max(from, @end)
  claim every at in from..result { not @has(heading, at) }

  if from >= @end { return from }
  contents = @contents else return @end
  next = contents.entries.iter().at_least((heading, from)).first() else return @end
  if next.key < (heading, @end) { next.key.1 } else { @end }
}

// The claims above are written in terms of these, which are never compiled.

// Whether it has all that it should for a letter at this position.
internal spec fn RefIndex.lists(self, at: Int, value: Value, is_notice: Bool) -> Bool {
  if is_notice and not @has(notice, at) { return false }
  has_digests = every outline in @outlines() {
    if outline.digest(value) is some(digest) { @has(heading_of(digest), at) }
  }

  has_digests
    and (@has(too_many_refs, at) or every serial: Int {
      if value.holds_serial(serial) { @has(serial, at) }
    })
}

spec fn RefIndex.has(self, heading: Int, at: Int) -> Bool {
  @contents is some(contents) and contents.entries.has((heading, at))
}

spec fn RefIndex.keeps_others(self, before: RefIndex, changed: Int) -> Bool {
  every heading: Int {
    every at: Int {
      if at != changed and before.has(heading, at) { @has(heading, at) }
    }
  }
}
