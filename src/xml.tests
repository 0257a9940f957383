// The events, with each element as (namespace|name attributes…).
fn outline(document: Str) -> Text {
  var seen = ""
  read(document, event => match event {
    :open(tag) => {
      attributes = tag.attributes.filter(each => not each.name.starts_with("xmlns"))
      pairs = attributes.map(each => " {each.name}={each.value}").join("")
      seen.add("({tag.namespace}|{tag.name}{pairs}:")
    }
    :text(text) => seen.add(text)
    :close => seen.add(")")
  })

  seen
}

test outline {
  `<a b = "1" c='">'><é/>x</a >`                                     => `(|a b=1 c=">:(|é:)x)`
  `<a b="&lt;&#65;">&amp;&#x101;<![CDATA[<&]]]><!-- - --><?p ?></a>` => "(|a b=<A:&ā<&])"
  "\u{feff} <?xml version='1.1' encoding='utf-8' standalone='no' ?><a/>\n<!---->" => "(|a:)"
  `<?xml-stylesheet href="a"?><a xml:lang="en"/>`                    => "(|a xml:lang=en:)"
  `<a xmlns="u"><b xmlns=""/><c/></a>`                               => "(u|a:(|b:)(u|c:))"
  `<p:a xmlns:p="u"><p:b xmlns:p="v"/><p:c b="" p:b=""/></p:a>`      => "(u|a:(v|b:)(u|c b= p:b=:))"
}

test "a document that isn't well-formed is refused, with the reason" {
  (problem, documents) = each(
    (Problem.cut_short, "|<|<a|<a b='|<a>|<a></a|<a><![CDATA[|<a/><!--|<?xml"),
    (Problem.bad_character, "<a>\u{1}</a>|<a b='\u{ffff}'/>|<a/><!--\u{1b}-->"),
    (Problem.bad_markup, "<1/>|<a×/>|<a b/>|<a b=1/>|<a b='1'c='2'/>|<a b='<'/>|<a/ >|x<a/>"),
    (Problem.bad_markup, "<a>]]><b/></a>|<a><!-- -- --></a>|<a><?xml ?></a>|<a><?p'?></a>"),
    (Problem.bad_markup, "<?xml ?><a/>|<?xml version='2'?><a/>|<?xml version='1.0' b='no'?><a/>"),
    (Problem.bad_reference, "<a>& </a>|<a>&b;</a>|<a b='&#0;'/>|<a>&#xd800;</a>|<a>&#X41;</a>"),
    (Problem.bad_prefix, "<p:a/>|<a p:b=''/>|<:a/>|<a xmlns:p=''/>|<p:a:b xmlns:p='u'/>"),
    (Problem.bad_prefix, "<a><b xmlns:p='u'/><p:b/></a>|<a xmlns:xml='u'/>"),
    (Problem.repeated, "<a b='' b=''/>|<a xmlns:p='u' xmlns:q='u' p:b='' q:b=''/>"),
    (Problem.mismatched, "<a></b>|<a><b></a></b>"),
    (Problem.outside_root, "<a/><a/>|<a/>x|<a/></a>|<a/><![CDATA[]]>"),
  )

  for document in documents.split('|') { expect outline(document) fails Error { line: 1, problem } }
}

test "a failure has the line where its markup starts" {
  expect outline("<a>\n<b/>\n<c\nd/></a>") fails Error { line: 3, problem: :bad_markup }
}
