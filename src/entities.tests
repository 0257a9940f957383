fn expanded(declarations: Str, body: Str) -> Text {
  prolog = "<!DOCTYPE a [{declarations}]>"
  expand(prolog + body).trim_prefix(prolog)
}

test "a document that declares no entity is left as it is" {
  document = each("<a b='&c;'>&", "<!DOCTYPE a SYSTEM '['><a>", "<!DOCTYPE a []><a>")
  expect expand(document) == document
}

test "a quote in an entity doesn't end an attribute" {
  expect expanded(`<!ENTITY q "&#34;'">`, `<a b='&q;' c="&q;>">&q;</a>`)
    == `<a b="&quot;'" c="&quot;'>">"'</a>`
}

test "an entity has to close what it opens, and nothing else" {
  value = each("<b>", "</a><a>", "<!--", "<![CDATA[", "<b c='", "<b")
  expect expanded("<!ENTITY e \"{value}\">", "<a>&e;'/></b>-->]]></a>") fails :unclosed
}

test "a reference has to be whole, and in the root element" {
  expect expanded("<!ENTITY e '&#38;'>", "<a>&e;amp;</a>") fails :bad_reference
  expect expanded("<!ENTITY e '<a/>'>", "&e;") fails :bad_reference
  expect expanded(
    "<!ENTITY e '&#{each("xd800", "x", "99999999999")};'>",
    "<a/>",
  ) fails :bad_reference
}

test "a DOCTYPE holds only declarations" {
  expect expanded(
    each("words", "<a/>", "<!ENTITY 'x'>", "<!ENTITY e 'x' y>"),
    "<a/>",
  ) fails :bad_doctype
}

// Entity 0 is `text`, and each of the others is some copies of the one before it.
fn chain(text: Str, levels: Int, copies: Int) -> Text {
  links = List.filled_by(levels - 1, at => "<!ENTITY e{at + 1} '{"&e{at};".repeat(copies)}'>")
  "<!ENTITY e0 '{text}'>{links.join("")}"
}

test "entities may nest 100 deep" {
  expect expanded(chain("x", 100, 1), "<a b='&e99;'>&e99;</a>") == `<a b="x">x</a>`
  expect expanded(chain("x", 101, 1), each("<a>&e100;</a>", "<a b='&e100;'/>")) fails :runaway
}

test "an entity that holds itself is refused" {
  expect expanded("<!ENTITY e '&e;'>", each("<a>&e;</a>", "<a b='&e;'/>")) fails :runaway
}

test "entities that would fill the memory are refused" {
  expect expanded(chain("x".repeat(100_000), 12, 10), "<a>&e11;</a>") fails :runaway
}
