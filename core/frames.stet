// Every process's registers, in one list. A frame is one process's, and is known by where it
// starts.

import ./words { Word }

// The list goes on for this many words after the last frame, so that a slice of this size can start
// at any frame.
internal const window_size = 256

// The vacant frames of each size are linked by their first words. Index 0 ends a chain, and is
// never used.
internal type Frames { internal words: List<Word>, vacant: List<Size> }

internal fn Frames.new() -> Frames {
  Frames { words: List.filled(1 + window_size, Word(0)), vacant: [] }
}

// Returns a frame whose registers are all the integer 0.
internal fn Frames.add(edit self, size: Size) -> Size {
  if size >= @vacant.size { @vacant.grow_to(size + 1, 0) }
  frame = @vacant[size]
  if frame == 0 {
    @words.grow_by(size, Word(0))
    return @words.size - window_size - size
  }

  @vacant[size] = replace(edit @words[frame], Word(0)).index()
  frame
}

internal fn Frames.remove(edit self, frame: Size, size: Size, release: fn(Word)) {
  for edit word in @words[frame..frame + size] { release(replace(edit word, Word(0))) }
  if size > 0 {
    @words[frame] = Word.of_link(replace(edit @vacant[size], frame))
  }
}

// Starts to fetch a frame's first two lines into the cache.
internal inline fn Frames.prefetch(self, frame: Size) {
  @words.prefetch(frame)
  @words.prefetch(frame + 8)
}
