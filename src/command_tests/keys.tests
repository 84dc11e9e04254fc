// The key files that the tests of the commands use. None of the program's code writes them.
import unicode
import ../reference/repairs as reference { PlainKey }

// A key as `design` prints it. A word has the first letter of each row's colour. The first word is
// the start, the next ones are the letters', and the rest are spare.
pub fn key_text(colours: Str, words: Str, letters: Str, is_checked: Bool = false) -> Text {
  meanings = letters.char_list().map(letter => if letter == ' ' { "space" } else { "{letter}" })
  var lines = List<List<Text>>()
  for at, word in words.words().list() {
    var cells = word.char_list().map(initial => colour_name(colours, initial))
    cells.insert(0, if at == 0 { "start" } else { meanings.get(at - 1) else "spare" })
    lines.push(cells)
  }

  checked = if is_checked { "checked\n" } else { "" }
  "colours {colours}\n{checked}\n{unicode.format_table(lines, [])}"
}

fn colour_name(colours: Str, initial: Char) -> Text {
  colours.words().first_where(name => name.starts_with("{initial}")) else panic("it's a colour")
}

pub const tiny_key = """
  colours red blue

  start  red   red   red  blue
  o      blue  red   red  blue
  h      blue  blue  red  blue

  """

// What `design red white blue -n 3` prints when it gives words to these letters.
pub fn three_row_key(letters: Str, is_checked: Bool = false) -> Text {
  key_text("red white blue", "rrw rrb wrw wrb wwb brw brb bwb", letters, is_checked)
}

// The bracelet of such a key's first three letters, if it isn't checked.
pub const first_three_letters = "red red white red red blue white red white white red blue\n"

// These are the letters that it gives them without --letters.
pub const commonest_letters_key = three_row_key(" AEINOT")

pub const hi_ma_key = three_row_key("HI MA")
pub const checked_hi_ma_key = three_row_key("HI MA", is_checked: true)

// With one row a word, a loop's reverse has the same words in another order.
pub const xyz_key = key_text("a b c d", "a b c d", "XYZ")
pub const checked_xyz_key = key_text("a b c d", "a b c d", "XYZ", is_checked: true)

const four_row_words = """
  rrrg rrwg rrbr rrbw rrbg rwrr rwrg rwwr rwww rwwg rwbr rwbw rwbg rbbr rbbw rbbg wrwg wrbr wrbw
  wrbg wwbr wwbw wwbg wbbr wbbw wbbg bbbr bbbw bbbg grrg grwg grbr grbw grbg gwrr gwrg gwwr gwww
  gwwg gwbr gwbw gwbg gwgr gwgg gbrr gbrb gbrg gbwr gbww gbwb gbwg gbbr gbbw gbbg gbgr gbgg ggrg
  """

// README.md's checked.txt.
pub const checked_txt = key_text(
  "red white blue gold",
  four_row_words,
  " ABCDEFGHIJKLMNOPQRSTUVWXYZ0123456789.,!?'-&:()♥",
  is_checked: true,
)

// README.md's ten.txt.
pub const ten_txt = key_text(
  "red white blue gold pink teal mint navy lime cyan",
  "rg rp rt wr wg wp wt wm wc br bg bp bt bm bc mg mp mt nr ng np nt nm nc lr lg lp lt lm lc cg cp ct",
  " ABCDEFGHIJKLMNOPQRSTUVWXYZ.,!?♥",
  is_checked: true,
)

// A slow model's key. Each colour is named by its number, which has one digit.
pub fn model_key(model: PlainKey) -> Text {
  key_text(
    List.filled_by(model.colours, colour => "{colour}").join(" "),
    model.words.map(word => word.map(colour => "{colour}").join("")).join(" "),
    model.letters.map(letter => "{letter}").join(""),
    model.is_checked,
  )
}
