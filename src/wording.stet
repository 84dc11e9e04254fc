// What the commands say of a search, a loop and its repairs.
import ./alphabet { label, text_of }
import ./code { Colour }
import ./direction { Direction, Refusal }
import ./key { Key }
import ./palette { Palette }
import ./repairs { Repair }
import ./search { Finding }

pub fn summary(finding: Finding, family_count: Int) -> Text {
  found = "Found {finding.code.words.size.with_noun("word", "words")} in {finding.choices.with_noun("choice", "choices")}."
  verdict = match finding.verdict {
    :every_family => "This is the largest possible: it has a word from every family of rotations."
    :exhausted => "This is the largest possible: the search ruled out every larger code."
    :unproved => "The budget ran out. A larger code may exist, with at most {family_count.with_commas()} words."
  }

  "{found}\n{verdict}"
}

pub fn no_room_for(missing: [Char]) -> Text {
  "There's no room for {listed(missing)}. Add colours or rows, or choose with --letters."
}

pub fn no_word_for(missing: [Char]) -> Text { "the key has no word for {listed(missing)}" }

fn listed(letters: [Char]) -> Text { letters.map(letter => label(letter)).join(" ") }

pub const turned_round = "This loop was typed backwards, so it was read in the other direction."

pub const spoiled_backwards =
  "This could also be a bracelet with one wrong row, typed backwards; try the repair command."

pub fn other_message(other: [Char]) -> Text {
  "Read in the other direction, this loop says \"{text_of(other)}\"."
}

pub fn refusal(refused: Refusal, key: Key, rows: [Colour]) -> Text {
  reason = match refused.misreading {
    :partial_word => {
      sizes = "each word has {key.code.length} rows, but the loop has {rows.size}"
      if key.is_checked { "{sizes}, counting the check word's" } else { sizes }
    }
    :no_start => "the start word isn't in this loop"
    :not_a_letter(row) => "the word that begins at row {row + 1} isn't a letter"
    :wrong_check => "the check word is missing, or doesn't match the letters"
  }

  if not refused.has_two_explanations { return "{reason}; try the repair command" }
  "{reason}; a row may be wrong, or the loop may be backwards; try the repair command"
}

pub fn nothing_to_repair(message: [Char]) -> Text { "Nothing to repair: \"{text_of(message)}\"\n" }

pub fn repair_line(repair: Repair, message: [Char], palette: Palette) -> Text {
  row = repair.row + 1
  step = match repair.action {
    :change(colour) => "Change row {row} to {palette.names[colour]}"
    :take_out => "Take out row {row}"
    :add(colour) => "Add {palette.names[colour]} before row {row}"
  }

  turn = if repair.direction is :backwards { ", and read it backwards" } else { "" }
  "{step}{turn}: \"{text_of(message)}\"\n"
}

pub fn no_repair(directions: [Direction]) -> Text {
  tried = if directions.size > 1 { "either direction" } else { "this direction" }
  "changing, taking out or adding one row can't make this loop read in {tried}"
}
