// The names of the user's thread colours.
import unicode
import ./code { Colour, uses_only }
import ./proofs/fields { is_field, joined_fields, printable_is_field }

pub type Palette {
  pub readonly names: List<Text>,
  // Each name is here with its case folded.
  by_name: Map<Text, Colour>,
} where names.size >= 2
  claim every name in @names { is_name(name) and is_field(name) and not name.has(',') }
  claim every colour, name in @names { @by_name.get(unicode.name_key(name)) == colour }
  claim every _, colour in @by_name { colour < @names.size }

pub type PaletteError = too_few | bad_name(Text) | repeated(Text) | unknown(Text) | ambiguous(Text)

pub PaletteError is Shown {
  fn text(self) -> Text {
    match self {
      :too_few => "at least two colours are needed, with spaces between them"
      :bad_name(name) =>
        "\"{name}\" can't be a colour: use one word with no comma, such as light-blue"
      :repeated(name) => "the colour {name} is listed twice"
      :unknown(name) => "{name} isn't one of the key's colours"
      :ambiguous(name) => "{name} could be more than one of the key's colours"
    }
  }
}

pub fn Palette.new(take names: List<Text>) -> Palette {
  claim if succeeds { result.names == old names }

  // The names of a palette are accepted again.
  claim every palette: Palette {
    if palette.names == old names { succeeds }
  }

  if names.size < 2 { fail PaletteError.too_few }
  var by_name = Map<Text, Colour>()
  for colour, name in names {
    invariant every done in names[..colour] {
      is_name(done) and is_field(done) and not done.has(',')
    }

    invariant every folded, done in by_name {
      done < colour and unicode.name_key(names[done]) == folded
    }

    if not is_name(name) { fail PaletteError.bad_name(name) }
    proof printable_is_field(name)
    folded = unicode.name_key(name)
    if by_name.has(folded) { fail PaletteError.repeated(name) }
    by_name[folded] = colour
  }

  Palette { names, by_name }
}

// Finds a colour by its name in any case, or by a beginning that no other name has.
pub fn Palette.find(self, name: Str) -> Colour {
  claim if succeeds { result < @names.size }
  claim every colour, full in @names {
    if name == full { succeeds and result == colour }
  }

  folded = unicode.name_key(name)
  if @by_name.get(folded) is some(colour) { return colour }
  match @by_name.filter_map((full, colour) => if full.starts_with(folded) {
    some(colour)
  } else {
    none
  }) {
    [] => fail PaletteError.unknown(name)
    [colour] => colour
    else => fail PaletteError.ambiguous(name)
  }
}

pub fn Palette.find_all(self, names: [Str]) -> List<Colour> {
  claim if succeeds { uses_only(result, @names.size) }
  claim every rows: List<Colour> {
    if @are_names_of(names, rows) { succeeds and result == rows }
  }

  names.map(name => @find(name))
}

pub spec fn Palette.are_names_of(self, names: [[u8]], rows: [Colour]) -> Bool {
  names.size == rows.size
    and every row, colour in rows { colour < @names.size and names[row] == @names[colour] }
}

// Reads colours that have spaces, commas or line breaks between them.
pub fn Palette.parse_rows(self, text: Str) -> List<Colour> {
  claim every rows: List<Colour> {
    if @is_text_of(text, rows) { succeeds and result == rows }
  }

  spaced = text.replace(",", " ")
  @find_all(spaced.words().list())
}

// Writes rows on one line, which `parse_rows` reads back.
pub fn Palette.format_rows(self, rows: [Colour]) -> Text {
  claim @is_text_of(result, rows)

  names = @names_of(rows)
  proof joined_fields(names)
  "{names.join(" ")}\n"
}

pub spec fn Palette.is_text_of(self, text: [u8], rows: [Colour]) -> Bool {
  not text.has(',') and @are_names_of(text.word_list(), rows)
}

pub fn Palette.names_of(self, rows: [Colour]) -> List<Text> { rows.map(colour => @names[colour]) }

fn is_name(name: Str) -> Bool {
  not name.is_empty() and name.chars.all(c => unicode.is_printable(c) and c != ' ' and c != ',')
}
