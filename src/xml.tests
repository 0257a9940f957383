// The events, with each element as (namespace|name attributes…).
fn outline(document: Str) -> Text {
  var seen = ""
  read(document, event => match event {
    :open(tag) => {
      attributes = tag.attributes.filter(each => not each.name.starts_with("xmlns"))
      pairs = attributes.map(each => " {each.name}={each.value}").join("")
      seen.add("({tag.namespace}|{tag.name}{pairs}:")
    }
    :text(text) => seen.add(text)
    :close => seen.add(")")
  })

  seen
}

test outline {
  `<a b = "1" c='">'><é/>x</a >`                                     => `(|a b=1 c=">:(|é:)x)`
  `<a b="&lt;&#65;">&amp;&#x101;<![CDATA[<&]]]><!-- - --><?p ?></a>` => "(|a b=<A:&ā<&])"
  "\u{feff} <?xml version='1.1' encoding='utf-8' standalone='no' ?><a/>\n<!---->" => "(|a:)"
  `<?xml-stylesheet href="a"?><a xml:lang="en"/>`                    => "(|a xml:lang=en:)"
  `<a xmlns="u"><b xmlns=""/><c/></a>`                               => "(u|a:(|b:)(u|c:))"
  `<p:a xmlns:p="u"><p:b xmlns:p="v"/><p:c b="" p:b=""/></p:a>`      => "(u|a:(v|b:)(u|c b= p:b=:))"
}

test "a document that isn't well-formed is refused, with the reason" {
  (problem, documents) = each(
    (Problem.cut_short, "|<|<a|<a b='|<a>|<a></a|<a><![CDATA[|<a/><!--|<?xml"),
    (Problem.bad_character, "<a>\u{1}</a>|<a b='\u{ffff}'/>|<a/><!--\u{1b}-->"),
    (Problem.bad_markup, "<1/>|<a×/>|<a b/>|<a b=1/>|<a b='1'c='2'/>|<a b='<'/>|<a/ >|x<a/>"),
    (Problem.bad_markup, "<a>]]><b/></a>|<a><!-- -- --></a>|<a><?xml ?></a>|<a><?p'?></a>"),
    (Problem.bad_markup, "<?xml ?><a/>|<?xml version='2'?><a/>|<?xml version='1.0' b='no'?><a/>"),
    (Problem.bad_reference, "<a>& </a>|<a>&b;</a>|<a b='&#0;'/>|<a>&#xd800;</a>|<a>&#X41;</a>"),
    (Problem.bad_prefix, "<p:a/>|<a p:b=''/>|<:a/>|<a xmlns:p=''/>|<p:a:b xmlns:p='u'/>"),
    (Problem.bad_prefix, "<a><b xmlns:p='u'/><p:b/></a>|<a xmlns:xml='u'/>"),
    (Problem.repeated, "<a b='' b=''/>|<a xmlns:p='u' xmlns:q='u' p:b='' q:b=''/>"),
    (Problem.mismatched, "<a></b>|<a><b></a></b>"),
    (Problem.outside_root, "<a/><a/>|<a/>x|<a/></a>|<a/><![CDATA[]]>"),
  )

  for document in documents.split('|') { expect outline(document) fails Error { line: 1, problem } }
}

test "a failure has the line where its markup starts" {
  expect outline("<a>\n<b/>\n<c\nd/></a>") fails Error { line: 3, problem: :bad_markup }
}

fn declaring(declarations: Str, body: Str) -> Text {
  outline("<!DOCTYPE a [{declarations}]>{body}")
}

test "a DOCTYPE may name other files, and declare what nothing uses" {
  doctype = each(
    "",
    " SYSTEM '[>'",
    " PUBLIC 'p' 'a.dtd' [ ]",
    "[<!ELEMENT a (b?, (c | d)+ )*><!ELEMENT b (#PCDATA)><!ELEMENT c EMPTY><!-- ]> -->]",
    "[<!ATTLIST a b (1|2) #IMPLIED c NOTATION (n) #REQUIRED><!NOTATION n PUBLIC 'p'>]",
    "[<!ENTITY e SYSTEM 'e.png' NDATA n><!ENTITY % p ''>%p;]",
  )

  expect outline("<!DOCTYPE a{doctype}><a/>") == "(|a:)"
}

test "a DOCTYPE holds only declarations" {
  declarations = "words;<a/>;<!ENTITY 'x'>;<!ENTITY e 'x' y>;<!ENTITY e '%'>;<!ELEMENT a (b c)>;<!ATTLIST a b C ''>"
  expect declaring(each(declarations.split(';').list()), "<a/>") fails Error {
    problem: :bad_markup,
    ..,
  }
}

test "an attribute that's left out has its first default" {
  defaults = "<!ATTLIST a xmlns CDATA #FIXED 'u' b CDATA '1' b CDATA '2' c ID #IMPLIED>"
  expect declaring(defaults, "<a><a b='3'/></a>") == "(u|a b=1:(u|a b=3:))"
}

test "a quote in an entity doesn't end an attribute" {
  expect declaring(`<!ENTITY q "&#34;'">`, `<a b='&q;' c="&q;>">&q;</a>`) == `(|a b="' c="'>:"')`
}

test "an entity has to close what it opens, and nothing else" {
  value = each("<b>", "</a><a>", "<!--", "<![CDATA[", "<b c='", "<b")
  expect declaring("<!ENTITY e \"{value}\">", "<a>&e;'/></b>-->]]></a>") fails Error {
    problem: :cut_short | :mismatched,
    ..,
  }
}

test "a reference has to be whole, and in the root element" {
  (value, body, problem) = each(
    ("&#38;", "<a>&e;amp;</a>", Problem.bad_reference),
    ("<a/>", "&e;", Problem.bad_markup),
    ("&#xd800;", "<a/>", Problem.bad_reference),
    ("&#x;", "<a/>", Problem.bad_reference),
    ("&#99999999999;", "<a/>", Problem.bad_reference),
  )

  expect declaring("<!ENTITY e '{value}'>", body) fails Error { line: 1, problem }
}

// Entity 0 is `text`, and each of the others is some copies of the one before it.
fn chain(text: Str, levels: Int, copies: Int) -> Text {
  links = List.filled_by(levels - 1, at => "<!ENTITY e{at + 1} '{"&e{at};".repeat(copies)}'>")
  "<!ENTITY e0 '{text}'>{links.join("")}"
}

const runaway = Error { line: 1, problem: :runaway }

test "entities may nest 100 deep" {
  expect declaring(chain("x", 100, 1), "<a b='&e99;'>&e99;</a>") == "(|a b=x:x)"
  expect declaring(chain("x", 101, 1), each("<a>&e100;</a>", "<a b='&e100;'/>")) fails runaway
}

test "an entity that holds itself is refused" {
  expect declaring("<!ENTITY e '&e;'>", each("<a>&e;</a>", "<a b='&e;'/>")) fails runaway
}

test "entities that would fill the memory are refused" {
  expect declaring(chain("x".repeat(100_000), 12, 10), "<a>&e11;</a>") fails runaway
}
