// The small pieces of XML's grammar.
part of xml

const spaces = ascii_set(" \t\r\n")

fn is_allowed(char: Char) -> Bool {
  char is '\t' | '\n' | '\r' | ' '..='\u{fffd}' | '\u{10000}'..='\u{10ffff}'
}

fn is_name_start(char: Char) -> Bool {
  char is 'a'..='z' | 'A'..='Z' | '_' | ':' | '\u{c0}'..='\u{d6}' | '\u{d8}'..='\u{f6}'
    or char is '\u{f8}'..='\u{2ff}' | '\u{370}'..='\u{37d}' | '\u{37f}'..='\u{1fff}'
    or char is '\u{200c}' | '\u{200d}' | '\u{2070}'..='\u{218f}' | '\u{2c00}'..='\u{2fef}'
    or char is '\u{3001}'..='\u{d7ff}' | '\u{f900}'..='\u{fdcf}' | '\u{fdf0}'..='\u{fffd}'
    or char is '\u{10000}'..='\u{effff}'
}

fn is_name_part(char: Char) -> Bool {
  is_name_start(char)
    or char is '0'..='9' | '-' | '.' | '\u{b7}' | '\u{300}'..='\u{36f}' | '\u{203f}' | '\u{2040}'
}

fn starts_as_name(text: Str) -> Bool {
  scan.new(text).peek() is some(first) and is_name_start(first)
}

fn stuck_at(input: Scanner) -> Problem {
  if input.is_at_end() { :cut_short } else { :bad_markup }
}

fn need(edit input: Scanner, text: Str) {
  if not input.eat(text) { fail stuck_at(input) }
}

fn end_markup(edit input: Scanner) {
  input.skip_while(spaces)
  need(edit input, ">")
}

fn eat_spaces(edit input: Scanner) -> Bool { not input.eat_while(spaces).is_empty() }

fn read_name(edit input: Scanner) -> Text {
  if not starts_as_name(input.rest) { fail stuck_at(input) }
  input.eat_chars_while(char => is_name_part(char))
}

fn read_quoted(edit input: Scanner) -> Text {
  quote = if input.peek_byte() is some('\'') { "'" } else { "\"" }
  need(edit input, quote)
  value = copy input.eat_until_text(quote)
  need(edit input, quote)
  value
}

// Reads name="value", and leaves the value's references as they are.
fn read_pair(edit input: Scanner) -> (Text, Text) {
  name = read_name(edit input)
  input.skip_while(spaces)
  need(edit input, "=")
  input.skip_while(spaces)
  (name, read_quoted(edit input))
}

// XML's five built-in entities count as characters.
type Reference = character(Char) | entity(Text)

// Reads a reference, from after its ampersand.
fn read_reference(edit input: Scanner) -> Reference {
  is_number = input.eat("#")
  radix = if is_number and input.eat("x") { 16 } else { 10 }
  name = copy input.eat_chars_while(char => is_name_part(char))
  if not input.eat(";") { fail Problem.bad_reference }
  if is_number {
    return :character(character_of(name, radix) else fail Problem.bad_reference)
  }

  match name {
    "lt" => :character('<')
    "gt" => :character('>')
    "amp" => :character('&')
    "apos" => :character('\'')
    "quot" => :character('"')
    else => if starts_as_name(name) { :entity(name) } else { fail Problem.bad_reference }
  }
}

fn character_of(digits: Str, radix: Int) -> Char? {
  char = try Char.of(try u32.of(try digits.parse_digits(radix)))
  if is_allowed(char) { char } else { none }
}

// Skips a comment or a processing instruction, if one comes next.
fn skip_note(edit input: Scanner) -> Bool {
  if input.eat("<!--") {
    _ = input.eat_until_text("--")
    need(edit input, "-->")
    return true
  }

  if not input.eat("<?") { return false }
  if read_name(edit input).lower_ascii() == "xml" { fail Problem.bad_markup }
  if eat_spaces(edit input) { _ = input.eat_until_text("?>") }
  need(edit input, "?>")
  true
}

const encoding_letters = ascii_set_where(c => c.is_letter() or c.is_digit() or c is '.' | '_' | '-')

// Skips <?xml version="1.0"?> or the like, if it's there. Unlike XML, this allows space before it.
fn skip_declaration(edit input: Scanner) {
  input.skip_while(spaces)
  if input.rest.strip_prefix("<?xml") is not some(rest) or not rest.first_bytes(1).is_blank() {
    return
  }

  need(edit input, "<?xml")
  var names = ""
  while eat_spaces(edit input) and input.peek_byte() is not some('?') {
    (name, value) = read_pair(edit input)
    is_valid = match name {
      "version" => value.strip_prefix("1.")?.parse_digits(10) is not none
      "encoding" => starts_as_name(value) and value.bytes.all(byte => encoding_letters.has(byte))
      else => value is "yes" | "no"
    }

    if not is_valid { fail Problem.bad_markup }
    names.add(" {name}")
  }

  need(edit input, "?>")
  if names.trim_suffix(" standalone").trim_suffix(" encoding") != " version" {
    fail Problem.bad_markup
  }
}
