// A code that's being built, and the candidates that could still join it.
//
// Choosing a word strikes out exactly the candidates that would then clash, so any that's left can
// be chosen without a test. Every change goes on a trail, and undoing a choice costs no more than
// the changes that it made.
import ../families { Families, FamilyId, WordId }
import ./pieces { PieceId, Pieces, mirror }

// The tables that never change, which all boards share.
pub data Puzzle { families: Families, pieces: Pieces, family_by_word: List<FamilyId> }

pub fn Puzzle.new(take families: Families) -> Puzzle {
  pieces = Pieces.new(families)
  var family_by_word = List.filled(families.powers[families.length], FamilyId(0))
  for index, word in families.candidates() {
    family_by_word[word] = FamilyId(index / families.length)
  }

  Puzzle { families, pieces, family_by_word }
}

type WordState = struck | live | chosen

// A piece is exposed if its mirror is part of a chosen word, and a word with both pieces exposed is
// hidden. So once a chosen word has one piece exposed, the other is shielded, by striking out every
// word that would expose it.
type PieceState = free | exposed | shielded

// How things stood before a choice.
data Checkpoint { struck: Size, marked: Size, open_count: Size }

pub type Board {
  pub readonly chosen: List<WordId> = [],
  words: List<WordState>,
  pieces: List<PieceState>,
  live_counts: List<u8>,

  // The open families, which have a live word, come first in `order`. One that closes is swapped to
  // just past them, so restoring the count reopens it. `places` says where each family is.
  order: List<FamilyId>,
  places: List<u32>,
  open_count: Size,

  // The trail.
  struck: List<WordId> = [],
  marked: List<PieceId> = [],
  checkpoints: List<Checkpoint> = [],
}

pub fn Board.new(puzzle: Puzzle) -> Board {
  families = puzzle.families
  var words = List.filled(families.powers[families.length], WordState.struck)
  for word in families.candidates() { words[word] = :live }
  Board {
    words,
    pieces: List.filled(puzzle.pieces.all.size, PieceState.free),
    live_counts: List.filled(families.count(), u8(families.length)),
    order: List.filled_by(families.count(), family => FamilyId(family)),
    places: List.filled_by(families.count(), place => u32(place)),
    open_count: families.count(),
  }
}

pub inline fn Board.is_live(self, word: WordId) -> Bool { @words[word] is :live }

pub inline fn Board.open_families(self) -> [FamilyId] { @order[..@open_count] }

pub inline fn Board.live_count(self, family: FamilyId) -> u8 { @live_counts[family] }

// No code that's built from here can have more words than this.
pub inline fn Board.ceiling(self) -> Int { @chosen.size + @open_count }

pub fn Board.choose(edit self, puzzle: Puzzle, word: WordId) {
  require @is_live(word)

  @checkpoints.push(Checkpoint {
    struck: @struck.size,
    marked: @marked.size,
    open_count: @open_count,
  })

  for rotation in puzzle.families.words_in(puzzle.family_by_word[word]) {
    @strike(puzzle, rotation)
  }

  @words[word] = :chosen
  @chosen.push(word)

  puzzle.pieces.each_cut(word, (head, tail) => {
    if @pieces[head] is :exposed { @shield(puzzle, tail) }
    if @pieces[tail] is :exposed { @shield(puzzle, head) }
    @expose(puzzle, mirror(head))
    @expose(puzzle, mirror(tail))
  })
}

// Takes back the latest choice and all that's been struck out since, and returns its word.
pub fn Board.undo(edit self, puzzle: Puzzle) -> WordId {
  checkpoint = @checkpoints.pop() else panic("there's no choice to undo")
  for word in @struck[checkpoint.struck..] {
    @words[word] = :live
    @live_counts[puzzle.family_by_word[word]] += 1
  }

  for piece in @marked[checkpoint.marked..] { @pieces[piece] = :free }
  @struck.truncate(checkpoint.struck)
  @marked.truncate(checkpoint.marked)
  @open_count = checkpoint.open_count
  @chosen.pop() else panic("each checkpoint has a word")
}

// Rules a word out, if it's live, until the latest choice is undone.
pub inline fn Board.strike(edit self, puzzle: Puzzle, word: WordId) {
  if not @is_live(word) { return }
  @words[word] = :struck
  @struck.push(word)
  family = puzzle.family_by_word[word]
  @live_counts[family] -= 1
  if @live_counts[family] == 0 { @close(family) }
}

inline fn Board.close(edit self, family: FamilyId) {
  @open_count -= 1
  (place, last) = (@places[family], @order[@open_count])
  @order[place] = last
  @places[last] = place
  @order[@open_count] = family
  @places[family] = u32(@open_count)
}

inline fn Board.expose(edit self, puzzle: Puzzle, id: PieceId) {
  if @pieces[id] is :exposed { return }
  @pieces[id] = :exposed
  @marked.push(id)
  piece = puzzle.pieces.all[id]
  @strike(puzzle, piece.echo)
  piece.each_word((word, partner) => match @words[word] {
    :struck => {}
    :live => if @pieces[partner] is :exposed { @strike(puzzle, word) }
    :chosen => @shield(puzzle, partner)
  })
}

inline fn Board.shield(edit self, puzzle: Puzzle, id: PieceId) {
  if @pieces[id] is :shielded { return }
  @pieces[id] = :shielded
  @marked.push(id)
  puzzle.pieces.all[mirror(id)].each_word((word, _) => @strike(puzzle, word))
}
