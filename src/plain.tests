// Slow and obvious versions, written from SPEC.md, that the tests compare the program with. They
// call none of its code.

// The slow check, of all pairs at all offsets.
pub fn passes_slow_check(words: [List<Size>]) -> Bool {
  known = Set.of(words)
  for first in words {
    for second in words {
      pair = first + second
      for offset in 1..first.size {
        if known.has(pair[offset..offset + first.size]) { return false }
      }
    }
  }

  known.size == words.size
}

// Reads words such as "001 102", in which each digit is a colour.
pub fn words_of(text: Str) -> List<List<Size>> {
  text.words().map(word => word.bytes.map(digit => Size(Int(digit) - '0')))
}

pub fn all_words(colours: Size, length: Size) -> List<List<Size>> {
  if length == 0 { return [[]] }
  all_words(colours, length - 1)
    .flat_map(word => List.filled_by(colours, last => word + [Size(last)]))
}

// The size of the largest code that has all of `code`, and otherwise only words from `optional`.
pub fn largest_size(code: List<List<Size>>, optional: [List<Size>]) -> Int {
  var largest = code.size
  for index, word in optional {
    larger = code + [word]
    if passes_slow_check(larger) {
      largest = max(largest, largest_size(larger, optional[index + 1..]))
    }
  }

  largest
}
