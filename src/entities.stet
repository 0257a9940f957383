// Expands the entities that an XML document declares in its DOCTYPE, which the xml library skips.
// A reference to anything else is left in place, for that library to read or refuse.
import scan { Scanner }

// A few lines of entities that double each other would otherwise fill any memory.
const max_expanded_bytes = 100_000_000

pub table Error | text: Str {
  bad_doctype   | "not well-formed: the DOCTYPE is broken or cut short"
  bad_reference | "not well-formed: a reference is broken, or outside the root element"
  unclosed      | "not well-formed: markup is cut short, or only partly in an entity"
  runaway       | "its entities come to over 100 MB, or nest over 100 deep"
}

// Each entity's replacement text. One that's kept in another file has none.
type Entities = Map<Text, Text?>

pub fn expand(document: Str) -> Text {
  var input = scan.new(document)
  entities = read_prolog(edit input)
  if entities.is_empty() { return document }

  var output = Output { text: input.text_since(0) }
  output.add_content(input.rest, entities, is_entity: false) catch TooDeep(_) { fail Error.runaway }
  take output.text
}

const spaces = ascii_set(" \t\r\n")
const name_ends = ascii_set(" \t\r\n;&%<>'\"")

fn read_prolog(edit input: Scanner) -> Entities {
  _ = input.eat("\u{feff}")
  skip_filler(edit input)
  if not input.eat("<!DOCTYPE") or skip_to(edit input, ascii_set("[>'\"")) == '>' { return Map() }

  // A parameter entity isn't read, and may declare anything. So XML has what follows one ignored.
  var entities: Entities = Map(), is_complete = true
  loop {
    skip_filler(edit input)
    if input.eat("]") { break }

    if input.eat("%") {
      _ = read_reference(edit input)
      is_complete = false
    } else if input.eat("<!ENTITY") {
      (name, value) = read_entity(edit input)
      is_built_in = name is "lt" | "gt" | "amp" | "apos" | "quot"
      if is_complete and not is_built_in and not entities.has(name) { entities[name] = value }
    } else if input.eat("<!ELEMENT") or input.eat("<!ATTLIST") or input.eat("<!NOTATION") {
      _ = skip_to(edit input, tag_stops)
    } else {
      fail Error.bad_doctype
    }
  }

  if not input.eat_token(">") { fail Error.bad_doctype }
  entities
}

// Returns the name and the replacement text. A parameter entity has the name %, and no text.
fn read_entity(edit input: Scanner) -> (Text, Text?) {
  name = if input.eat_token("%") { "%" } else { copy input.eat_until_one_of(name_ends) }
  input.skip_while(spaces)
  var value: Text? = none
  if input.peek_byte() is some('"' | '\'') {
    value = with_characters(read_quoted(edit input))
    if not input.eat_token(">") { fail Error.bad_doctype }
  } else {
    _ = skip_to(edit input, tag_stops)
  }

  if name.is_empty() { fail Error.bad_doctype }
  (name, value)
}

// References to characters are replaced where an entity is declared, and the rest where it's used.
fn with_characters(value: Str) -> Text {
  var input = scan.new(value), text = ""
  loop {
    text.add(input.eat_until_text("&#"))
    if not input.eat("&#") { return text }

    number = read_reference(edit input)
    code = if number.strip_prefix("x") is some(hex) {
      hex.parse_digits(16)
    } else {
      number.parse_digits(10)
    }

    text.push_char(character_of(code) else fail Error.bad_reference)
  }
}

fn character_of(code: Int?) -> Char? { Char.of(try u32.of(try code)) }

type Output { text: Text, expanded_bytes: Int = 0 }

// Adds the document's content or an entity's, which has to close all that it opens.
fn Output.add_content(edit self, content: Str, entities: Entities, is_entity: Bool) {
  max_depth 101

  var input = scan.new(content), depth = 0
  while depth >= 0 {
    @text.add(input.eat_until_one_of(ascii_set("<&")))
    start = input.offset()
    if input.is_at_end() { break }

    if input.eat("&") {
      if depth == 0 and not is_entity { fail Error.bad_reference }
      if @resolve(read_reference(edit input), entities) is some(value) {
        @add_content(value, entities, is_entity: true)
      }
    } else if skip_note(edit input) or skip_between(edit input, "<![CDATA[", "]]>") {
      @text.add(input.text_since(start))
    } else {
      depth += @add_tag(edit input, entities)
    }
  }

  if depth != 0 { fail Error.unclosed }
}

const tag_stops = ascii_set(">'\"")

// Returns how the tag changes the number of open elements.
fn Output.add_tag(edit self, edit input: Scanner, entities: Entities) -> Int {
  is_end = input.rest.starts_with("</")
  loop {
    @text.add(input.eat_until_one_of(tag_stops))
    if input.eat(">") { break }

    @text.add("\"")
    @add_attribute(read_quoted(edit input), entities)
    @text.add("\"")
  }

  @text.add(">")
  if is_end { -1 } else if @text.ends_with("/>") { 0 } else { 1 }
}

// Adds an attribute's value, or an entity in one, between double quotes.
fn Output.add_attribute(edit self, value: Str, entities: Entities) {
  max_depth 101

  var input = scan.new(value)
  loop {
    @text.add(input.eat_until('&').replace("\"", "&quot;"))
    if not input.eat("&") { return }
    if @resolve(read_reference(edit input), entities) is some(inner) {
      @add_attribute(inner, entities)
    }
  }
}

// Returns what a reference stands for. If the DOCTYPE doesn't say, it adds the reference itself.
fn Output.resolve(edit self, name: Str, entities: Entities) -> Text? {
  some(some(value)) = entities.get(name) else {
    @text.add("&{name};")
    return none
  }

  @expanded_bytes += value.size
  if @expanded_bytes > max_expanded_bytes { fail Error.runaway }
  value
}

// Reads a name or a number, and the semicolon after it.
fn read_reference(edit input: Scanner) -> Text {
  name = copy input.eat_until_one_of(name_ends)
  if not input.eat(";") { fail Error.bad_reference }
  name
}

fn read_quoted(edit input: Scanner) -> Text {
  quote = if input.eat("'") { "'" } else if input.eat("\"") { "\"" } else { fail Error.unclosed }
  value = copy input.eat_until_text(quote)
  if not input.eat(quote) { fail Error.unclosed }
  value
}

// Skips past the first of the stops that isn't a quote or in quotes, and returns it.
fn skip_to(edit input: Scanner, stops: AsciiSet) -> Char {
  loop {
    _ = input.eat_until_one_of(stops)
    if input.peek_byte() is not some('"' | '\'') { return input.next() else fail Error.bad_doctype }
    _ = read_quoted(edit input)
  }
}

fn skip_filler(edit input: Scanner) {
  input.skip_while(spaces)
  while skip_note(edit input) { input.skip_while(spaces) }
}

// Skips a comment or a processing instruction, if one comes next.
fn skip_note(edit input: Scanner) -> Bool {
  skip_between(edit input, "<!--", "-->") or skip_between(edit input, "<?", "?>")
}

fn skip_between(edit input: Scanner, open: Str, close: Str) -> Bool {
  if not input.eat(open) { return false }
  _ = input.eat_until_text(close)
  if not input.eat(close) { fail Error.unclosed }
  true
}
