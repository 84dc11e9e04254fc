import ./plain { passes_slow_check, words_of }

test "a comma-free code is accepted" {
  expect Code.of(words_of("0001 0011 0111"), 4).words.size == 3
  expect Code.of(words_of("0 1"), 1).words.size == 2
  expect Code.of([], 3).words.is_empty()
}

test "each flaw is named" {
  expect Code.of(words_of("001 01"), 3) fails :wrong_length(1)
  expect Code.of(words_of("001 011 001"), 3) fails :repeated(2)
  expect Code.of(words_of("0101"), 4) fails :clash(Clash {
    first: 0,
    second: 0,
    offset: 2,
    hidden: 0,
  })

  expect Code.of(words_of("01 23 12"), 2) fails :clash(Clash {
    first: 0,
    second: 1,
    offset: 1,
    hidden: 2,
  })
}

type FewColours = Size where it < 3

test "it accepts just what the slow check does" (drawn: List<[FewColours; 4]>) {
  length = each(1..=4)
  for count in 0..=min(drawn.size, 6) {
    words = drawn[..count].map(word => word[..length].map(colour => Size(colour)))
    if passes_slow_check(words) {
      expect Code.of(words, length).words == words
    } else {
      expect Code.of(words, length) fails :repeated(_) | :clash(_)
    }
  }
}
