// Says which of a mailbox's letters hold each ref, which are notices, and which have each digest,
// so that a search can skip the others.
//
// Most mailboxes never need one. It's only begun once searches have turned down more letters than
// the mailbox has, and then the oldest letter that it lacks is added for each one more. So a letter
// costs about two steps, and no step does much work.
//
// A ref isn't enough if much mail shares it. So if searches turn down as many letters again among
// those that it has, it learns their clauses' outlines and starts over. Until then it has no
// digests.

import sorted { SortedMap }
import ./outlines { Digest, Outline }
import ./values { Value }

// What a letter is listed under. Each kind of heading has its own range of one Int, since a variant
// would make every entry half as large again. A ref's heading is its serial number, which is 1 or
// more, and the other kinds are below that.
type Heading = Int

const too_many_refs: Heading = 0
const notice: Heading = -1
const highest_digest: Heading = -2

// A digest loses its last two bits, so that it fits among the negative numbers. If two digests then
// share a heading, a search just looks at more mail.
fn digest_heading(digest: Digest) -> Heading {
  claim result < notice

  highest_digest - Int(digest >> 2)
}

type Contents {
  // Each key is a heading and a position.
  entries: SortedMap<(Heading, Int), ()> = SortedMap.new(),
  outlines: List<Outline> = [],
}
  claim @entries.is_valid()

internal type MailIndex {
  contents: Box<Contents>? = none,

  // It has the letters before this position.
  internal readonly end: Size = 0,

  // How many letters were turned down without adding one.
  misses: Size = 0,

  // How many of those that it has were turned down, since it was last time to learn.
  false_leads: Size = 0,
}

internal fn MailIndex.new() -> MailIndex { MailIndex {} }

internal inline fn MailIndex.outlines(self) -> [Outline] {
  if @contents is some(contents) { contents.outlines } else { [] }
}

// Notes that a letter that it lacks was turned down, and returns true if it's time to add one.
internal inline fn MailIndex.count_miss(edit self, mailbox_end: Size) -> Bool {
  claim identical(self, MailIndex { ..old self, misses: @misses })

  if @misses >= mailbox_end { return true }
  @misses += 1
  false
}

// Notes that a letter that it has was turned down, and returns true if it's time to learn.
internal inline fn MailIndex.count_false_lead(edit self, mailbox_end: Size) -> Bool {
  claim identical(self, MailIndex { ..old self, false_leads: @false_leads })

  @false_leads = if @false_leads >= mailbox_end { 0 } else { @false_leads + 1 }
  @false_leads == 0
}

internal fn MailIndex.learn(edit self, take outline: Outline) {
  claim @end == 0 or identical(self, old self)

  if @outlines().has(outline) { return }
  @contents = Box.of(Contents { outlines: @outlines() + [outline] })
  @end = 0
}

// Adds the oldest letter that it lacks.
internal fn MailIndex.add(edit self, position: Size, value: Value, is_notice: Bool) {
  claim @end == position + 1 and @lists(position, value, is_notice)
  claim @keeps_others(old self, position) and @outlines() == (old self).outlines()

  if @contents is none { @contents = Box.of(Contents {}) }
  edit contents = @contents else panic("it has just been set")
  all = headings(value, is_notice, contents.outlines)
  edit entries = contents.entries
  for done, heading in all {
    invariant entries.is_valid() and every at in 0..done { entries.has((all[at], position)) }

    _ = entries.put((heading, position), ())
  }

  @end = position + 1
}

internal fn MailIndex.remove(edit self, position: Size, value: Value, is_notice: Bool) {
  claim @end == old @end and @keeps_others(old self, position)
  claim @outlines() == (old self).outlines()

  edit contents = @contents else panic("the letter was added")
  all = headings(value, is_notice, contents.outlines)
  edit entries = contents.entries
  for heading in all { _ = entries.remove((heading, position)) }
}

fn headings(value: Value, is_notice: Bool, outlines: [Outline]) -> List<Heading> {
  claim if is_notice { result.has(notice) }
  claim result.has(too_many_refs) or every serial: Int {
    if value.holds_serial(serial) { result.has(serial) }
  }

  claim every outline in outlines {
    if outline.digest(value) is some(digest) { result.has(digest_heading(digest)) }
  }

  var found = value.refs() else [too_many_refs]
  if is_notice { found.push(notice) }
  for outline in outlines {
    if outline.digest(value) is some(digest) { found.push(digest_heading(digest)) }
  }

  found
}

// Notes that the mailbox now ends here. If it has shrunk a lot, the index gives its memory back.
internal inline fn MailIndex.limit_to(edit self, end: Size) {
  @end = min(@end, end)
  if @misses > 4 * end { @clear() }
}

internal inline fn MailIndex.clear(edit self) { self = MailIndex.new() }

// These three return the first position, from `from` on, that may have such a letter.
internal fn MailIndex.next_with_ref(self, serial: Int, from: Size) -> Size {
  claim from <= result <= max(from, @end)
  claim every at in from..result { not @has(serial, at) and not @has(too_many_refs, at) }

  min(@next_under(serial, from), @next_under(too_many_refs, from))
}

internal fn MailIndex.next_notice(self, from: Size) -> Size { @next_under(notice, from) }

// The digest has to be by one of its outlines.
internal fn MailIndex.next_with_digest(self, digest: Digest, from: Size) -> Size {
  @next_under(digest_heading(digest), from)
}

fn MailIndex.next_under(self, heading: Heading, from: Size) -> Size {
  claim from <= result <= max(from, @end)
  claim every at in from..result { not @has(heading, at) }

  if from >= @end { return from }
  contents = @contents else return @end
  next = contents.entries.iter().at_least((heading, from)).first() else return @end
  if next.key < (heading, @end) { next.key.1 } else { @end }
}

// The claims above are written in terms of these, which are never compiled.

// Whether it has all that it should for a letter at this position.
internal spec fn MailIndex.lists(self, at: Int, value: Value, is_notice: Bool) -> Bool {
  if is_notice and not @has(notice, at) { return false }
  has_digests = every outline in @outlines() {
    if outline.digest(value) is some(digest) { @has(digest_heading(digest), at) }
  }

  has_digests
    and (@has(too_many_refs, at) or every serial: Int {
      if value.holds_serial(serial) { @has(serial, at) }
    })
}

spec fn MailIndex.has(self, heading: Int, at: Int) -> Bool {
  @contents is some(contents) and contents.entries.has((heading, at))
}

spec fn MailIndex.keeps_others(self, before: MailIndex, changed: Int) -> Bool {
  every heading: Int {
    every at: Int {
      if at != changed and before.has(heading, at) { @has(heading, at) }
    }
  }
}
