// Comma-free codes. A Code can only be made by `Code.of`, which checks it, so nothing else in the
// program has to trust the search or a key that someone has edited.

// A position in the user's list of thread colours.
pub type Colour = Size
pub type Word = List<Colour>

// The number of rows in a word.
pub type Length = Int where it >= 1

pub type Code { pub readonly length: Length, pub readonly words: List<Word> }
  claim is_code(@words, @length)

// Each number in a Flaw is a position in the list of words.
pub type Flaw = wrong_length(Size) | repeated(Size) | clash(Clash)

// The word `hidden` appears `offset` rows into `first` followed by `second`.
pub data Clash { first: Size, second: Size, offset: Size, hidden: Size }

pub spec fn is_code(words: [Word], length: Int) -> Bool {
  (every word in words { word.size == length })
    and (every i in 0..words.size {
      every j in 0..i { words[i] != words[j] }
    })
    and is_comma_free(words, length)
}

// Says that no code of this length in these colours has more than `size` words.
pub spec fn is_upper_bound(size: Int, colours: Int, length: Int) -> Bool {
  every words: List<Word> {
    if is_code_in(words, colours, length) { words.size <= size }
  }
}

pub spec fn is_code_in(words: [Word], colours: Int, length: Int) -> Bool {
  is_code(words, length) and every word in words { uses_only(word, colours) }
}

pub spec fn uses_only(word: [Colour], colours: Int) -> Bool {
  every colour in word { colour < colours }
}

// The slow check, of all pairs at all offsets.
pub spec fn is_comma_free(words: [Word], length: Int) -> Bool {
  every offset in 1..length { is_clear_at(words, offset) }
}

pub spec fn is_clear_at(words: [Word], offset: Int) -> Bool {
  every first in words {
    every second in words {
      every hidden in words { not straddles(hidden, first, second, offset) }
    }
  }
}

pub spec fn straddles(hidden: [Colour], first: [Colour], second: [Colour], offset: Int) -> Bool {
  0 <= offset <= first.size
    and offset + hidden.size <= first.size + second.size
    and (first + second)[offset..offset + hidden.size] == hidden
}

pub fn Code.of(take words: List<Word>, length: Length) -> Code {
  claim succeeds == is_code(old words, length)
  claim if succeeds { result.words == old words and result.length == length }

  var seen = Set<[Colour]>()
  for index, word in words {
    if word.size != length { fail Flaw.wrong_length(index) }
    if not seen.add(word) { fail Flaw.repeated(index) }
  }

  for offset in 1..length {
    if clash_at(words, length, offset) is some(clash) { fail Flaw.clash(clash) }
  }

  Code { length, words }
}

// A word is hidden across two others if its head ends one and its tail begins the other. The two
// halves can be looked up separately, so this takes one pass where trying every pair takes the
// square.
fn clash_at(words: [Word], length: Length, offset: Size) -> Clash? {
  require 1 <= offset < length
  proved require every word in words { word.size == length }
  claim (result is none) == is_clear_at(words, offset)

  var endings = Map<[Colour], Size>(), beginnings = Map<[Colour], Size>()
  for index, word in words {
    invariant every done in words[..index] {
      endings.has(done[offset..]) and beginnings.has(done[..offset])
    }

    invariant every ending, at in endings { at < index and words[at][offset..] == ending }
    invariant every beginning, at in beginnings { at < index and words[at][..offset] == beginning }

    endings.put(word[offset..], index)
    beginnings.put(word[..offset], index)
  }

  for hidden, word in words {
    invariant every done in words[..hidden] {
      not (endings.has(done[..length - offset]) and beginnings.has(done[length - offset..]))
    }

    first = endings.get(word[..length - offset]) else continue
    second = beginnings.get(word[length - offset..]) else continue
    proof straddles_by_halves(word, words[first], words[second], offset)
    return Clash { first, second, offset, hidden }
  }

  none
}

proof fn straddles_by_halves(hidden: [Colour], first: [Colour], second: [Colour], offset: Int) {
  require first.size == hidden.size, second.size == hidden.size, 0 <= offset <= hidden.size
  claim straddles(hidden, first, second, offset)
    == (hidden[..hidden.size - offset] == first[offset..]
      and hidden[hidden.size - offset..] == second[..offset])
}
