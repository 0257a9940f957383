// Reads an XML document with namespaces, and fails unless it's well-formed.
part xml/doctype, xml/tokens

import scan { Scanner }

// The name is as it was written, with any prefix. White space in the value isn't normalized.
pub data Attribute { name: Text, value: Text }

// The name has no prefix, and the offset is where the tag is in the document.
pub data Tag { namespace: Str, name: Str, attributes: [Attribute], offset: Size }

pub fn Tag.attribute(self, name: Str) -> Str? {
  (try @attributes.first_where(attribute => attribute.name == name)).value
}

// A run of text may come in several pieces, with its line endings as they were written.
pub type Event = open(Tag) | text(Str) | close

pub table Problem | text: Str {
  cut_short       | "not well-formed: it's cut short"
  bad_character   | "not well-formed: a character that XML forbids"
  bad_markup      | "not well-formed: broken markup"
  bad_reference   | "not well-formed: a reference to an unknown character or entity"
  bad_prefix      | "not well-formed: a prefix that isn't properly declared"
  repeated        | "not well-formed: a repeated attribute"
  mismatched      | "not well-formed: tags that don't match"
  outside_root    | "not well-formed: content outside the root element"
  not_read        | "an entity is kept in another file, which isn't read"
  runaway         | "its DOCTYPE adds over 100 MB, or has entities nested over 100 deep"
}

pub data Error { line: Int, problem: Problem }

// Events that come before a failure have already been handled.
pub fn read<E>(document: Str, handle: fn(Event) fails E) {
  var reader = Reader {}
  reader.read_document(document, handle) catch Problem(problem) {
    fail Error { line: scan.position(document, reader.offset).line, problem }
  }
}

data OpenElement { name: Text, declared_prefixes: List<Text> }

type Reader {
  offset: Size = 0,      // where the markup that's being read starts, or the entity that holds it
  added_bytes: Int = 0,  // by entities and defaults
  open: List<OpenElement> = [],

  // What each prefix stands for, with the innermost declaration last. The default's prefix is "".
  namespaces: Map<Text, List<Text>> = Map.of_pairs([
    ("", [""]),
    ("xml", [xml_namespace]),
    ("xmlns", ["http://www.w3.org/2000/xmlns/"]),
  ]),
}

const xml_namespace = "http://www.w3.org/XML/1998/namespace"

// A few lines of entities that double each other would otherwise fill any memory.
const max_added_bytes = 100_000_000

fn Reader.read_document<E>(edit self, document: Str, handle: fn(Event) fails E) {
  var input = scan.new(document)
  _ = input.eat_chars_while(char => is_allowed(char))
  @offset = input.offset()
  if not input.is_at_end() { fail Problem.bad_character }

  @offset = 0
  input = scan.new(document)
  _ = input.eat("\u{feff}")
  skip_declaration(edit input)
  @skip_filler(edit input)
  doctype = @read_doctype(edit input)
  @skip_filler(edit input)
  need(edit input, "<")
  {
    @open_element(edit input, doctype, handle)
    @read_content(edit input, doctype, is_entity: false, handle)
  } catch TooDeep(_) {
    fail Problem.runaway
  }

  @skip_filler(edit input)
  if not input.is_at_end() { fail Problem.outside_root }
}

// Skips white space, comments and processing instructions.
fn Reader.skip_filler(edit self, edit input: Scanner) {
  loop {
    input.skip_while(spaces)
    @offset = input.offset()
    if not skip_note(edit input) { return }
  }
}

// Reads up to the end of the root element, or of an entity, which has to close just what it opens.
fn Reader.read_content<E>(
  edit self,
  edit input: Scanner,
  doctype: Doctype,
  is_entity: Bool,
  handle: fn(Event) fails E,
) {
  max_depth 101

  outer = if is_entity { @open.size } else { 0 }
  while @open.size > outer or (is_entity and not input.is_at_end()) {
    if not is_entity { @offset = input.offset() }
    if input.eat("</") {
      name = read_name(edit input)
      end_markup(edit input)
      if @open.size == outer or name != @open[@open.size - 1].name { fail Problem.mismatched }
      @close_element(handle)
    } else if input.eat("<![CDATA[") {
      handle(:text(input.eat_until_text("]]>")))
      need(edit input, "]]>")
    } else if skip_note(edit input) {
      continue
    } else if input.eat("<") {
      @open_element(edit input, doctype, handle)
    } else if input.eat("&") {
      match read_reference(edit input) {
        :character(char) => handle(:text("{char}"))
        :entity(name) => {
          text = @expand(name, doctype)
          var inner = scan.new(text)
          @read_content(edit inner, doctype, is_entity: true, handle)
        }
      }
    } else {
      text = input.eat_until_one_of(ascii_set("<&"))
      if text.is_empty() or text.contains("]]>") { fail stuck_at(input) }
      handle(:text(text))
    }
  }
}

// Reads a start tag or an empty element, from after its bracket.
fn Reader.open_element<E>(
  edit self,
  edit input: Scanner,
  doctype: Doctype,
  handle: fn(Event) fails E,
) {
  name = read_name(edit input)
  var attributes = List<Attribute>()
  while eat_spaces(edit input) and input.peek_byte() is not some('>' | '/') {
    (key, written) = read_pair(edit input)
    attributes.push(Attribute { name: key, value: @value_of(written, doctype) })
  }

  is_empty = input.eat("/")
  need(edit input, ">")
  @add_defaults(edit attributes, name, doctype)
  declared_prefixes = @declare(attributes)
  var seen = Set<(Text, Text)>()
  for attribute in attributes {
    // The default namespace isn't an attribute's.
    key = if attribute.name.has(':') { @resolve(attribute.name) } else { ("", attribute.name) }
    if seen.has(key) { fail Problem.repeated }
    seen.add(key)
  }

  (namespace, local_name) = @resolve(name)
  handle(:open(Tag { namespace, name: local_name, attributes, offset: @offset }))
  @open.push(OpenElement { name, declared_prefixes })
  if is_empty { @close_element(handle) }
}

fn Reader.close_element<E>(edit self, handle: fn(Event) fails E) {
  element = @open.pop() else panic("only an open element is closed")
  for prefix in element.declared_prefixes { _ = @namespaces.get_or_insert(prefix, []).pop() }
  handle(:close)
}

// Puts a tag's declarations of namespaces in force, and returns their prefixes.
fn Reader.declare(edit self, attributes: [Attribute]) -> List<Text> {
  var prefixes = List<Text>()
  for attribute in attributes {
    ("xmlns", declared) = attribute.name.cut(':') else continue
    prefix = declared else ""
    is_reserved = prefix == "xmlns" or (prefix == "xml") != (attribute.value == xml_namespace)
    if is_reserved or (prefix != "" and attribute.value == "") { fail Problem.bad_prefix }
    @namespaces.get_or_insert(prefix, []).push(attribute.value)
    prefixes.push(prefix)
  }

  prefixes
}

// Returns a name's namespace, and the name without its prefix.
fn Reader.resolve(self, name: Str) -> (Text, Text) {
  (prefix, local_name) = match name.cut(':') {
    (_, none) => ("", name)
    ("", _) => fail Problem.bad_prefix
    (before, some(after)) => (before, after)
  }

  if not starts_as_name(local_name) or local_name.has(':') { fail Problem.bad_prefix }
  (@namespaces.get(prefix)?.last() else fail Problem.bad_prefix, local_name)
}

// An attribute's value, with its references replaced.
fn Reader.value_of(edit self, written: Str, doctype: Doctype) -> Text {
  max_depth 101

  var input = scan.new(written), value = ""
  loop {
    value.add(input.eat_until_one_of(ascii_set("<&")))
    if input.is_at_end() { return value }

    need(edit input, "&")
    match read_reference(edit input) {
      :character(char) => value.push_char(char)
      :entity(name) => value.add(@value_of(@expand(name, doctype), doctype))
    }
  }
}

fn Reader.expand(edit self, entity: Str, doctype: Doctype) -> Text {
  declared = doctype.entities.get(entity) else fail Problem.bad_reference
  text = declared else fail Problem.not_read
  @count_added(text.size)
  text
}

fn Reader.add_defaults(
  edit self,
  edit attributes: List<Attribute>,
  element: Str,
  doctype: Doctype,
) {
  defaults = doctype.defaults.get(element) else return
  given = Set.of(attributes.map(attribute => copy attribute.name))
  for name, default in defaults {
    if default is some(written) and not given.has(name) {
      @count_added(name.size + written.size)
      attributes.push(Attribute { name, value: @value_of(written, doctype) })
    }
  }
}

fn Reader.count_added(edit self, bytes: Size) {
  @added_bytes += bytes
  if @added_bytes > max_added_bytes { fail Problem.runaway }
}
