// Finds every occurrence of some characters among others, even where occurrences overlap. It's the
// search of Knuth, Morris and Pratt, which takes linear time. Starting a plain search again after
// each occurrence would take quadratic time for a phrase that repeats itself.

// Returns, for each of the characters, whether the wanted ones start there.
pub fn mark_starts(chars: [Char], wanted: [Char]) -> List<Bool> {
  proved require wanted.size > 0
  claim result.size == chars.size
  claim every at, is_start in result {
    is_start == ends_with(chars, at + wanted.size, wanted, wanted.size)
  }

  fallbacks = fallbacks_of(wanted)
  var marks = List.filled(chars.size, false), matched = 0
  for at in 0..chars.size {
    // `matched` is the longest unfinished match that ends here.
    invariant marks.size == chars.size and is_longest(chars, at, wanted, matched, wanted.size)
    invariant every start, is_start in marks {
      is_start
        == (start + wanted.size <= at
          and ends_with(chars, start + wanted.size, wanted, wanted.size))
    }

    matched = advance(chars, at, wanted, matched, wanted.size, fallbacks)
    if matched == wanted.size {
      marks[at + 1 - matched] = true
      matched = fallbacks[matched - 1]
    }
  }

  marks
}

// Returns, for each of the wanted characters, the longest shorter match that also ends with it.
fn fallbacks_of(wanted: [Char]) -> List<Size> {
  proved require wanted.size > 0
  claim result.size == wanted.size and are_fallbacks(result, wanted)

  var fallbacks: List<Size> = [0]
  for at in 1..wanted.size {
    fallbacks.push(advance(wanted, at, wanted, fallbacks[at - 1], at, fallbacks))
  }

  fallbacks
}

// Given how many of the wanted characters match just before `at`, returns how many do with that
// one.
fn advance(
  chars: [Char],
  at: Size,
  wanted: [Char],
  matched: Size,
  limit: Size,
  fallbacks: [Size],
) -> Size {
  proved require at < chars.size, limit <= fallbacks.size <= wanted.size
  proved require are_fallbacks(fallbacks, wanted), is_longest(chars, at, wanted, matched, limit)
  claim is_longest(chars, at + 1, wanted, result, limit + 1)

  // A match is a shorter one and one more character.
  prove every shorter in 0..limit {
    ends_with(chars, at + 1, wanted, shorter + 1)
      == (ends_with(chars, at, wanted, shorter) and wanted[shorter] == chars[at])
  }

  var size = matched
  while wanted[size] != chars[at] {
    invariant size < limit and ends_with(chars, at, wanted, size)
    invariant every longer in size + 1..limit { not ends_with(chars, at + 1, wanted, longer + 1) }
    decreases size

    if size == 0 { return 0 }
    size = fallbacks[size - 1]
  }

  size + 1
}

// Whether the characters before `end` are the first `size` of the wanted ones.
pub spec fn ends_with(chars: [Char], end: Int, wanted: [Char], size: Int) -> Bool {
  0 <= size <= end <= chars.size
    and size <= wanted.size
    and chars[end - size..end] == wanted[..size]
}

// Whether `size` is the longest such match that's below the limit.
spec fn is_longest(chars: [Char], end: Int, wanted: [Char], size: Int, limit: Int) -> Bool {
  size < limit
    and ends_with(chars, end, wanted, size)
    and every longer in size + 1..limit { not ends_with(chars, end, wanted, longer) }
}

spec fn are_fallbacks(fallbacks: [Size], wanted: [Char]) -> Bool {
  every at, size in fallbacks { is_longest(wanted, at + 1, wanted, size, at + 1) }
}
