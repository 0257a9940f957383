// What a document declares in its DOCTYPE. No other file is read.
part of xml

type Doctype {
  entities: Map<Text, Text?> = Map(),             // one that's kept in another file has no text
  defaults: Map<Text, Map<Text, Text?>> = Map(),  // by element, and then by attribute
}

// Reads a DOCTYPE, if one comes next.
fn Reader.read_doctype(edit self, edit input: Scanner) -> Doctype {
  var doctype = Doctype {}
  if not eat_keyword(edit input, "<!DOCTYPE") { return doctype }

  _ = read_name(edit input)
  input.skip_while(spaces)
  _ = skip_external_id(edit input)
  if input.eat_token("[") {
    @read_declarations(edit input, edit doctype)

    // A parameter entity isn't read, and may declare anything. So XML has what follows one ignored.
    var ignored = Doctype {}
    while input.eat("%") {
      _ = read_name(edit input)
      need(edit input, ";")
      @read_declarations(edit input, edit ignored)
    }

    need(edit input, "]")
  }

  end_markup(edit input)
  doctype
}

fn Reader.read_declarations(edit self, edit input: Scanner, edit doctype: Doctype) {
  loop {
    @skip_filler(edit input)
    if eat_keyword(edit input, "<!ENTITY") {
      doctype.read_entity(edit input)
    } else if eat_keyword(edit input, "<!ATTLIST") {
      doctype.read_attribute_list(edit input)
    } else if eat_keyword(edit input, "<!ELEMENT") {
      _ = read_spaced_name(edit input)
      if not (input.eat("EMPTY") or input.eat("ANY")) { skip_group(edit input) }
    } else if eat_keyword(edit input, "<!NOTATION") {
      _ = read_spaced_name(edit input)
      if not skip_external_id(edit input) { fail stuck_at(input) }
    } else {
      return
    }

    end_markup(edit input)
  }
}

// Here and for an attribute, the first declaration is the one that counts.
fn Doctype.read_entity(edit self, edit input: Scanner) {
  is_parameter = eat_keyword(edit input, "%")
  name = read_spaced_name(edit input)
  var text: Text? = none
  if not skip_external_id(edit input) {
    text = replacement_of(read_quoted(edit input))
  } else if eat_keyword(edit input, "NDATA") {
    _ = read_name(edit input)
  }

  if not is_parameter and not @entities.has(name) { @entities[name] = text }
}

// Numbered characters are replaced where an entity is declared, and the rest where it's used.
fn replacement_of(written: Str) -> Text {
  var input = scan.new(written), text = ""
  loop {
    text.add(input.eat_until_one_of(ascii_set("%&")))
    if input.is_at_end() { return text }

    start = input.offset()
    need(edit input, "&")
    is_number = input.rest.starts_with("#")
    match read_reference(edit input) {
      :character(char) if is_number => text.push_char(char)
      else => text.add(input.text_since(start))
    }
  }
}

fn Doctype.read_attribute_list(edit self, edit input: Scanner) {
  edit defaults = @defaults.get_or_insert(read_name(edit input), Map())
  while eat_spaces(edit input) and starts_as_name(input.rest) {
    name = read_spaced_name(edit input)
    skip_attribute_type(edit input)
    if not eat_spaces(edit input) { fail stuck_at(input) }

    var written: Text? = none
    if not (input.eat("#REQUIRED") or input.eat("#IMPLIED")) {
      _ = eat_keyword(edit input, "#FIXED")
      written = read_quoted(edit input)
    }

    if not defaults.has(name) { defaults[name] = written }
  }
}

fn skip_attribute_type(edit input: Scanner) {
  if eat_keyword(edit input, "NOTATION") or input.rest.starts_with("(") {
    return skip_group(edit input)
  }

  match read_name(edit input) {
    "CDATA" | "ID" | "IDREF" | "IDREFS" | "ENTITY" | "ENTITIES" | "NMTOKEN" | "NMTOKENS" => {}
    else => fail stuck_at(input)
  }
}

// Skips words in brackets, such as (name?, (trk | rte)*). Nothing here depends on which they are.
fn skip_group(edit input: Scanner) {
  need(edit input, "(")
  var depth = 1
  while depth > 0 {
    while input.eat_token("(") { depth += 1 }
    if not input.eat_token("#PCDATA")
        and input.eat_chars_while(char => is_name_part(char)).is_empty() {
      fail stuck_at(input)
    }

    skip_repeat(edit input)
    while depth > 0 and input.eat_token(")") {
      skip_repeat(edit input)
      depth -= 1
    }

    if depth > 0 and not input.eat_token(",") { need(edit input, "|") }
  }
}

fn skip_repeat(edit input: Scanner) { _ = input.eat("?") or input.eat("*") or input.eat("+") }

// Skips the name of another file, and the space after it, if one comes next.
fn skip_external_id(edit input: Scanner) -> Bool {
  is_public = eat_keyword(edit input, "PUBLIC")
  if not is_public and not eat_keyword(edit input, "SYSTEM") { return false }

  _ = read_quoted(edit input)
  if eat_spaces(edit input) and is_public and input.peek_byte() is some('"' | '\'') {
    _ = read_quoted(edit input)
    input.skip_while(spaces)
  }

  true
}

// A keyword has to have space after it.
fn eat_keyword(edit input: Scanner, keyword: Str) -> Bool {
  if not input.eat(keyword) { return false }
  if not eat_spaces(edit input) { fail stuck_at(input) }
  true
}

fn read_spaced_name(edit input: Scanner) -> Text {
  name = read_name(edit input)
  if not eat_spaces(edit input) { fail stuck_at(input) }
  name
}
