// Facts about text that's made of lines, and of fields that have white space between them. They're
// only used in proofs.
import unicode

// The bytes that `words` splits at.
pub spec fn is_gap(byte: Int) -> Bool { byte is ' ' | '\t' | '\n' | '\r' | 12 }

pub spec fn is_field(text: [u8]) -> Bool {
  text.size > 0 and every byte in text { not is_gap(byte) }
}

pub spec fn is_one_line(text: [u8]) -> Bool {
  every byte in text { byte != '\n' and byte != '\r' }
}

pub spec fn is_spaces(text: [u8]) -> Bool {
  every byte in text { byte == ' ' }
}

pub proof fn one_field(field: [u8]) {
  require is_field(field)
  claim field.word_list() == [field]
}

// Adding spaces and a field to a line leaves its other fields as they were.
pub proof fn add_field(line: [u8], spaces: [u8], field: [u8]) {
  require spaces.size > 0, is_spaces(spaces), is_field(field)
  claim (line + spaces + field).word_list() == line.word_list() + [field]
  decreases line.size

  start = line.word_start(0)
  if start < line.size {
    end = line.word_end(start + 1)
    add_field(line[end..], spaces, field)
  }
}

pub proof fn joined_fields(fields: [Text]) {
  require every field in fields { is_field(field) }
  claim fields.join(" ").bytes.word_list() == fields.map(field => field.bytes)
  claim is_one_line(fields.join(" "))
  claim if every field in fields { not field.has(',') } { not fields.join(" ").has(',') }

  if fields.size > 1 {
    joined_fields(fields[..fields.size - 1])
    add_field(fields[..fields.size - 1].join(" "), " ", fields[fields.size - 1])
  }
}

pub proof fn first_field(first: [u8], rest: [u8]) {
  require is_field(first)
  claim (first + " " + rest).word_list() == [first] + rest.word_list()
}

pub proof fn add_line(text: [u8], line: [u8]) {
  require text.size == 0 or text[text.size - 1] == '\n', is_one_line(line)
  claim (text + line + "\n").line_list() == text.line_list() + [line]
  decreases text.size

  if text.size > 0 {
    end = text.find_or_end('\n')
    add_line(text[end + 1..], line)
  }
}

// A byte of ASCII in a text is one of its characters.
proof fn ascii_is_char(text: [u8], at: Int) {
  require is_utf8(text), 0 <= at < text.size, text[at] < 128
  claim utf8_chars(text).has(Int(text[at]))

  utf8_chars_cut(text, at)
}

pub proof fn printable_is_field(text: Str) {
  require text.size > 0, every c in text.chars { unicode.is_printable(c) and c != ' ' }
  claim is_field(text)
  claim if every c in text.chars { c != ',' } { not text.has(',') }

  if text.bytes.find(',') is some(comma) { ascii_is_char(text, comma) }
  prove every at in 0..text.size { not is_gap(text[at]) } by {
    if text[at] < 128 { ascii_is_char(text, at) }
  }
}
