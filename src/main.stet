// The steps of each command.
import cli
import terminal
import unicode
import ./alphabet
import ./arguments { Command, Design, Weave }
import ./bracelet { carries }
import ./chart
import ./code { is_upper_bound }
import ./direction
import ./families { Families, count_is_upper_bound }
import ./failure { bad_input, impossible }
import ./key { Key }
import ./key_file
import ./palette { Palette }
import ./repairs
import ./search
import ./spelling
import ./streams { load_key, load_rows, print, remark, report, warn }
import ./wording
import ./wrong_row { is_spoiled }

// Every error is written by `report`, which shows its invisible characters. All else goes through
// `warn` or `print`, which fail if it's lost, apart from what `design` says of its search.
claim never uses Log except [report, warn, remark]
claim never uses remark except [design]
claim never uses Stdout except [print, cli.read]  // That's told not to print the help.

fn main() -> u8 {
  run_command_line() catch e { return report(e) }
  0
}

fn run_command_line() {
  match arguments.read_request() {
    :help(text) => print(text)
    :command(command) => run(command)
  }
}

fn run(command: Command) {
  // Nothing is printed once a notice or a warning has been lost, except design's key.
  claim before print(_) {
    command is :design(_) or every Stderr.write(_) returned outcome { outcome is :done }
  }

  match command {
    :design(options) => {
      (colours, text) = options.colours_and_text()
      design(colours, text, options)
    }
    :weave(file, words, options) => weave(load_key(file), words.join(" "), options)
    :read(file, colours) => read(load_key(file), colours)
    :repair(file, colours) => repair(load_key(file), colours)
  }
}

fn design(colours: List<Text>, given_text: Text?, options: Design) {
  // What's said about larger codes is true of the colours and the length that were asked for.
  claim before wording.summary(finding, family_count) {
    is_upper_bound(family_count, colours.size, options.length)
      and (finding.verdict is :unproved
        or is_upper_bound(finding.code.words.size, colours.size, options.length))
  }

  // A key that's designed for a text weaves it, and has no invisible letter.
  claim before key_file.format(printed) {
    if given_text is some(text) {
      (every letter in spelling.letters_for(printed.letters, text) { printed.letters.has(letter) })
        and every letter in printed.letters { not unicode.is_default_ignorable(letter) }
    }
  }

  palette = Palette.new(colours) catch e { fail bad_input("{e}") }
  families = Families.new(palette.names.size, options.length) catch e { fail bad_input("{e}") }

  // A search can be long, so this is tested first.
  wanted = given_text.map(text => spelling.letters_to_carry(text)) catch e { fail bad_input("{e}") }

  finding = search.find_code(families, options.budget)
  proof count_is_upper_bound(families)
  remark(wording.summary(finding, families.count()))

  letters = wanted else alphabet.usual_letters(finding.code.words.size)
  designed = Key.new(palette, finding.code, letters, options.checked) catch e {
    fail impossible("{e}")
  }

  missing = designed.lacking(alphabet.a_to_z)
  if given_text is none and not missing.is_empty() { remark(wording.no_room_for(missing)) }

  print(key_file.format(designed))
}

fn weave(chosen: Key, text: Str, options: Weave) {
  message = spelling.letters_for(chosen.letters, text)
  rows = bracelet.weave(chosen, message) catch _ {
    fail impossible(wording.no_word_for(chosen.lacking(message)))
  }

  warn_of_other_message(direction.other_message(chosen, rows, message))
  if options.rows {
    print(chosen.palette.format_rows(rows))
  } else {
    print(chart.draw(chosen, message, rows, terminal.palette(:output)))
  }
}

fn read(chosen: Key, colours: List<Text>) {
  // It prints the message of the rows that were loaded, and has said by then if it reversed them.
  claim before print_message(message) {
    any load_rows(_, _) returned rows {
      if tell_of_turn called {
        bracelet.message_of(chosen, rows) is none and carries(chosen, rows.reversed(), message)
      } else {
        carries(chosen, rows, message)
      }
    }
  }

  // A checked bracelet with one wrong row gives no message if it's typed as it was woven. If it's
  // typed backwards there's a warning first, which no other loop gets.
  claim before print_message(_) {
    every load_rows(_, _) returned rows {
      not (chosen.is_checked and is_spoiled(chosen, rows))
        and (warn_of_wrong_row returned _)
          == (chosen.is_checked and is_spoiled(chosen, rows.reversed()))
    }
  }

  rows = load_rows(chosen.palette, colours)
  interpretation = direction.interpret(chosen, rows) catch refusal {
    fail impossible(wording.refusal(refusal, chosen, rows))
  }

  if interpretation.is_turned { tell_of_turn() }
  warn_of_other_message(interpretation.other_message)
  if interpretation.is_spoiled_backwards { warn_of_wrong_row() }
  print_message(interpretation.message)
}

fn repair(chosen: Key, colours: List<Text>) {
  // A loop that doesn't read is repaired as typed, and backwards too unless it reads that way.
  claim before repairs.find(_, rows, directions) {
    if bracelet.message_of(chosen, rows) is none {
      directions.has(:as_typed)
        and directions.has(:backwards) == (bracelet.message_of(chosen, rows.reversed()) is none)
    }
  }

  rows = load_rows(chosen.palette, colours)
  plan = direction.plan_repair(chosen, rows)
  warn_of_other_message(plan.other_message)
  if plan.message is some(message) { print(wording.nothing_to_repair(message)) }

  found = repairs.find(chosen, rows, plan.directions)
  if found.is_empty() and plan.message is none {
    fail impossible(wording.no_repair(plan.directions))
  }

  for message, first in found { print(wording.repair_line(first, message, chosen.palette)) }
}

// This comes before the output, since a closed pipe would end the program without it.
fn warn_of_other_message(other: List<Char>?) {
  if other is some(message) { warn(wording.other_message(message)) }
}

// These steps of `read` have names so that its claims can refer to them.
fn tell_of_turn() { warn(wording.turned_round) }

fn warn_of_wrong_row() { warn(wording.spoiled_backwards) }

fn print_message(message: [Char]) { print("{alphabet.text_of(message)}\n") }
