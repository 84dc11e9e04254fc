// The command line. The comments on its commands and options are the text of --help.
import cli
import ./code { Length }
import ./failure { bad_input }

// Designs comma-free codes over thread colours, and weaves messages into bracelets with them.
pub type Command =
  | design(Design)                               // search for a large code, and print its key
  | weave(key: cli.File, message: Words, Weave)  // print a knotting chart for a message
  // read a loop's colours, given here or on standard input
  | read(key: cli.File, colour: List<Text>)
  // list the ways to make a loop read by changing, taking out or adding one row
  | repair(key: cli.File, colour: List<Text>)

pub data Design {
  length: Length,  // the number of rows in each word
  arguments: List<Argument>,
  budget: Choices = 20_000_000,  // the most choices that the search may try
  checked: Bool,                 // end each bracelet with a word that catches a wrong row
}

// These are read into one list, since their order matters.
pub type Argument =
  | colour(Text)
  | letters(Text)  // give words to the characters of this text, and no others

pub data Weave {
  rows: Bool,  // print only the colour of each row
}

pub type Words = List<Text> where it.size > 0
pub type Choices = Int where it >= 1

Command is cli.Cli
Design is cli.Cli { length as "-n --length ROWS", budget as "--budget CHOICES" }
Argument is cli.Cli { colour as "COLOUR", letters as "--letters TEXT" }

pub type Request = command(Command) | help(Text)

pub fn read_request() -> Request {
  command = cli.read<Command>("bracelet", prints_help: false) catch e {
    if e.reason is not :help { fail bad_input("{e.text().unquoted()} (see --help)") }

    // A second --letters only replaces the first, so the help doesn't invite one.
    lines = e.help.map(line => "{line.unquoted().trim_suffix(" (can be repeated)")}\n")
    return :help(lines.join(""))
  }

  :command(command)
}

// Colours on both sides of --letters are most likely the rest of a text that has no quotes.
pub fn Design.colours_and_text(self) -> (List<Text>, Text?) {
  var colours = List<Text>(), text: Text? = none, are_colours_over = false
  for argument in @arguments {
    match argument {
      :colour(_) if are_colours_over => fail bad_input(quotes_advice)
      :colour(name) => colours.push(name)
      :letters(given) => {
        text = given
        are_colours_over = not colours.is_empty()
      }
    }
  }

  (colours, text)
}

const quotes_advice = "there are colours both before and after --letters TEXT: put the text in quotes if it has spaces, and keep the colours together"
