// The pieces that words can be cut into. Cutting a word between two rows gives a head and a tail.
//
// A piece's *mirror* has the same colours at the other end of a word. A word is hidden across two
// codewords when both of its pieces are mirrored in the code: its head is the tail of one, and its
// tail is the head of the other. Heads and tails are numbered together, so that the search treats
// both with the same code.
import ../families { Families, WordId }

// Heads are even, and each is followed by its mirror.
pub type PieceId = u32

// The words that have a piece are evenly spaced, and so are the pieces that complete them.
pub data Piece {
  first_word: WordId,
  word_step: u32,
  word_count: u32,
  first_partner: PieceId,
  // The one word with this piece whose other piece is mirrored in the word itself. It's made by
  // repeating the piece, as 0100 is from the head 010.
  echo: WordId,
}

pub type Pieces { pub readonly all: List<Piece>, cuts: List<Cut> }

// A place to cut a word, which leaves one of `tail_count` tails.
data Cut { tail_count: u32, first_head: PieceId, first_tail: PieceId }

pub inline fn mirror(piece: PieceId) -> PieceId { piece ^ 1 }

pub fn Pieces.new(families: Families) -> Pieces {
  var pieces = Pieces { all: [], cuts: [] }
  for rows in 1..families.length {
    rest = families.length - rows
    (count, rest_count) = (families.powers[rows], families.powers[rest])
    rest_heads = first_head(families, rest)
    rest_tails = mirror(rest_heads)
    pieces.cuts.push(Cut {
      tail_count: rest_count,
      first_head: first_head(families, rows),
      first_tail: rest_tails,
    })

    for value in 0..count {
      echo = repeated(families, value, rows)
      pieces.all.push(Piece {
        first_word: value * rest_count,
        word_step: 1,
        word_count: rest_count,
        first_partner: rest_tails,
        echo,
      })

      pieces.all.push(Piece {
        first_word: value,
        word_step: count,
        word_count: rest_count,
        first_partner: rest_heads,
        echo: repeated_backward(families, value, rows),
      })
    }
  }

  pieces
}

// Calls visit with the head and the tail from each way of cutting the word.
pub inline fn Pieces.each_cut(self, word: WordId, visit: fn(PieceId, PieceId)) {
  for cut in @cuts {
    visit(
      cut.first_head + 2 * (word / cut.tail_count),
      cut.first_tail + 2 * (word % cut.tail_count),
    )
  }
}

// Calls visit with each word that has this piece, and the piece that makes up the rest of it.
pub inline fn Piece.each_word(self, visit: fn(WordId, PieceId)) {
  for index in 0..@word_count {
    visit(@first_word + index * @word_step, @first_partner + 2 * index)
  }
}

// Pieces are in order of their length, and then of their colours.
fn first_head(families: Families, rows: Size) -> PieceId {
  PieceId(2 * families.powers[1..rows].sum())
}

// Fills a word with copies of a piece, starting from its first row.
fn repeated(families: Families, piece: u32, rows: Size) -> WordId {
  left_over = families.length % rows
  whole_copies(families, piece, rows) * families.powers[left_over]
    + piece / families.powers[rows - left_over]
}

// The same, starting from its last row.
fn repeated_backward(families: Families, piece: u32, rows: Size) -> WordId {
  left_over = families.length % rows
  (piece % families.powers[left_over]) * families.powers[families.length - left_over]
    + whole_copies(families, piece, rows)
}

fn whole_copies(families: Families, piece: u32, rows: Size) -> u32 {
  var copies: u32 = 0
  for _ in 0..families.length / rows { copies = copies * families.powers[rows] + piece }
  copies
}
