// Slow and obvious versions, written from SPEC.md, that the tests compare the program with. They
// call none of its code.

// The slow check, of all pairs at all offsets.
pub fn passes_slow_check(words: [List<Size>]) -> Bool {
  known = Set.of(words)
  for first in words {
    for second in words {
      pair = first + second
      for offset in 1..first.size {
        if known.has(pair[offset..offset + first.size]) { return false }
      }
    }
  }

  known.size == words.size
}

// Reads words such as "001 102", in which each digit is a colour.
pub fn words_of(text: Str) -> List<List<Size>> {
  text.words().map(word => word.bytes.map(digit => Size(Int(digit) - '0')))
}
