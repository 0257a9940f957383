// Each part's name, and its points' latitudes in whole degrees.
fn outline(file: Str) -> Text {
  parse(file)
    .map(part => "{part.name}{part.points.map(point => Int(point.latitude / degree))}")
    .join(" ")
}

fn trkpt(latitude: Int) -> Text { "<trkpt lat='{latitude}' lon='0'/>" }

fn track(points: Str) -> Text { "<gpx><trk><trkseg>{points}</trkseg></trk></gpx>" }

test is_markup {
  "<gpx/>"            => true
  "\u{feff} \r\n\t<x" => true
  "\u{feff}1 2"       => false
  "# <gpx/>\n1 2"     => false
  ""                  => false
}

const sample = `
  <?xml version="1.0" encoding="UTF-8"?>
  <gpx version="1.1" xmlns="http://www.topografix.com/GPX/1/1" xmlns:x="urn:extras">
    <metadata><name>Trails</name></metadata>
    <wpt lat="north"><name>Car park</name></wpt>
    <rte><name>Empty</name></rte>
    <rte><rtept lon="0" lat="1"><name>Spring</name></rtept></rte>
    <trk>
      <x:name>Theirs</x:name>
      <name> Bay &amp; <![CDATA[<Bluff>]]> <!-- note -->
        T&#257;ne </name>
      <extensions><trkseg><trkpt lat="9" lon="9"/></trkseg></extensions>
      <trkseg/>
      <trkseg>
        <trkpt lat=" &#50; " lon="0" x:lat="9"><ele>1650.2</ele></trkpt>
        <!-- <trkpt lat="9" lon="9"/> --><![CDATA[<trkpt lat="9" lon="9"/>]]>
        <extensions><x:trkpt lat="9" lon="9"><trkpt lat="9" lon="9"/></x:trkpt></extensions>
        <g:trkpt xmlns:g="http://www.topografix.com/GPX/1/1" lat="3" lon="0"/>
      </trkseg>
      <trkseg><trkpt lat="4" lon="0"/></trkseg>
    </trk>
  </gpx>
  `

test "each trkseg or rte with points is a part, and all else is ignored" {
  expect outline(sample) == "[1] Bay & <Bluff> Tāne[2, 3] Bay & <Bluff> Tāne[4]"
}

const with_entities = `
  <?xml version="1.0"?><!-- <!DOCTYPE decoy [ -->
  <!DOCTYPE gpx PUBLIC "gpx" "[>.dtd" [
    <!ELEMENT gpx ANY> <!ATTLIST gpx creator CDATA "]>"> <!-- <!ENTITY lat "9"> -->
    <!ENTITY lat "&#50;"> <!ENTITY lat "9"> <!ENTITY % lat "9"> <!ENTITY unused SYSTEM "other.xml">
    <!ENTITY peak 'The "Nose" &amp; &#x26;#60;Chin>'>
    <!ENTITY point "<rtept lat='&lat;' lon='0'/>"> <!ENTITY two "&point;&point;">
  ]>
  <gpx creator="&peak;"><rte>
    <name>&peak; <![CDATA[&peak;]]></name><!-- &two; -->
    <rtept lat='1&lat;' lon="0"/>&two;
  </rte></gpx>
  `

test "the file's own entities may hold names, numbers and points" {
  expect outline(with_entities) == `The "Nose" & <Chin> &peak;[12, 2, 2]`
}

test "points aren't skipped for being in an entity that isn't read" {
  declarations = each(
    "<!ENTITY more SYSTEM 'more.xml'><!ENTITY more ''>",
    "<!ENTITY % other SYSTEM 'other.dtd'>%other;<!ENTITY more ''>",
    "<!ENTITY other ''>",
  )

  expect parse("<!DOCTYPE gpx [{declarations}]>{track("{trkpt(1)}&more;")}") fails :malformed(_)
}

test "a file that's cut short anywhere is refused" {
  file = each(sample, with_entities)
  for size in 0..file.size { expect parse(file.bytes[..size]) fails :malformed(_) }
}

test "a file that isn't well-formed is refused, even after its last part" {
  file = track(trkpt(1))
  expect parse(
    each(
      file + file,
      file + "more",
      file.replace("</trk>", ""),
      file.replace("</trk>", "</trk>&nbsp;"),
      file.replace("lon=", "lat='2' lon="),
      file.replace("trkpt", "g:trkpt"),
    )
  ) fails :malformed(_)
}

test "a file in another encoding is refused" {
  expect parse(concat([track(trkpt(1)), "<!-- caf", [0xe9], " -->"])) fails :not_utf8
}

test "other XML isn't GPX" {
  expect parse(
    each("<kml/>", "<gpx xmlns='urn:other'/>", "<a>{track(trkpt(1))}</a>")
  ) fails :not_gpx
}

test "a file needs a part" {
  expect parse(each("<gpx/>", "<gpx><wpt lat='1' lon='1'/><rte/></gpx>", track(""))) fails :no_parts
}

test "a point that's out of place isn't passed over" {
  stray = each(
    "<trk>{trkpt(2)}</trk>",
    "<trkseg>{trkpt(2)}</trkseg>",
    "<rte>{trkpt(2)}</rte>",
    "<trk><trkseg><rtept lat='2' lon='0'/></trkseg></trk>",
    "<trk><trkseg><trkpt lat='2' lon='0'>{trkpt(3)}</trkpt></trkseg></trk>",
    "<trk><trkseg><trkpt xmlns='urn:x' lat='9' lon='9'/></trkseg></trk>",
    "<trk><trkseg><x:a xmlns:x='urn:x'>{trkpt(2)}</x:a></trkseg></trk>",
  )

  expect parse("<gpx><rte><rtept lat='1' lon='0'/></rte>\n{stray}</gpx>") fails :stray_point(2)
}

test "a bad point is refused by its part and its number" {
  (attributes, flaw) = each(
    ("lon='0'", Flaw.no_latitude),
    ("xmlns:x='urn:x' x:lat='0' lon='0'", Flaw.no_latitude),
    ("lat='0'", Flaw.no_longitude),
    ("lat='' lon='0'", Flaw.bad_latitude),
    ("lat='NaN' lon='0'", Flaw.bad_latitude),
    ("lat='85.05000000000000000001' lon='0'", Flaw.bad_latitude),
    ("lat='-85.051' lon='0'", Flaw.bad_latitude),
    ("lat='0' lon='1,5'", Flaw.bad_longitude),
    ("lat='0' lon='180.00000000000000000001'", Flaw.bad_longitude),
    ("lat='0' lon='-181'", Flaw.bad_longitude),
  )

  points = "{trkpt(1)}</trkseg><trkseg/><trkseg>{trkpt(2)}{trkpt(3)}<trkpt {attributes}/>"
  expect parse(track(points)) fails Error.bad_point(2, 3, flaw)
}

test "the limits themselves are allowed" {
  expect outline(track("<trkpt lat='85.05' lon='180'/>")) == "[85]"
  expect outline(track("<trkpt lat='-85.05' lon='-180'/>")) == "[-85]"
}

test "a leg may span 180 degrees, and the gap between parts any number" {
  (a, b) = each(("-76.1", "103.9"), ("179.9", "-0.1"))
  from = "<trkpt lat='1' lon='{a}'/>"
  too_far = "<trkpt lat='2' lon='{b}0000000000000000001'/>"
  expect outline(track("{from}<trkpt lat='2' lon='{b}'/>")) == "[1, 2]"
  expect parse(track(from + too_far)) fails Error.bad_point(1, 2, :leap)
  expect outline(track("{from}</trkseg><trkseg>{too_far}")) == "[1] [2]"
}

test "a name may come late, and isn't lent to the next track" {
  segment = "<trkseg>{trkpt(1)}</trkseg>"
  late = "<trk><name> </name>{segment}<name>A\u{a0}\tB</name><name>C</name></trk>"
  expect outline("<gpx>{late}<trk>{segment}</trk></gpx>") == "A B[1] [1]"
}

test "extensions may nest to any depth" {
  nested = "<a>".repeat(2000) + "</a>".repeat(2000)
  expect outline(track("<extensions>{nested}</extensions>{trkpt(1)}")) == "[1]"
}

table Noise  | text: Str {
  nothing    | ""
  space      | "\r\n\t"
  comment    | "<!-- <trkpt lat='9' lon='9'/> -->"
  cdata      | "<![CDATA[</trkseg></rte>]]>"
  note       | "<?note </trkseg> ?>"
  extensions | "<g:extensions><g:name>N</g:name><g:rtept lat='9' lon='9'/></g:extensions>"
  foreign    | "<rpt xmlns='urn:x' lat='9' lon='9'/>"
}

type Degrees = Int where -85 <= it <= 85
data Line { is_route: Bool, noise: Noise, points: List<(Degrees, Noise)> }

test "every point that's written is read, in order and in its own part" (lines: List<Line>) {
  var body = "<g:rte><g:rtept lat='0' lon='0'/></g:rte>", expected = "[0]"
  for index, line in lines {
    tag = if line.is_route { "rtept" } else { "trkpt" }
    points =
      line.points.map(((lat, noise)) => "<g:{tag} lon='0' lat='{lat}'/>{noise.text}").join("")
    head = "{line.noise.text}<g:name>{index}</g:name>"
    body.add(
      if line.is_route {
        "<g:rte>{head}{points}</g:rte>"
      } else {
        "<g:trk>{head}<g:trkseg>{points}</g:trkseg></g:trk>"
      }
    )

    if not line.points.is_empty() { expected.add(" {index}{line.points.map(point => point.0)}") }
  }

  prefixed = "<g:gpx xmlns:g='http://www.topografix.com/GPX/1/0'>{body}</g:gpx>"
  expect outline(each(prefixed, "<gpx>{body.replace("g:", "")}</gpx>")) == expected
}

const garmin = "http://www.garmin.com/xmlschemas/GpxExtensions/v3"

// A route's point, followed by a path.
fn rtept(latitude: Int, path: Str) -> Text {
  extension = "<RoutePointExtension xmlns='{garmin}'>{path}</RoutePointExtension>"
  "<rtept lat='{latitude}' lon='0'><extensions>{extension}</extensions></rtept>"
}

test "each point of a Garmin route is followed by those of its path" (
  first: Degrees,
  stops: List<(Degrees, List<Degrees>)>,
) {
  var body = rtept(first, ""), expected: List<Degrees> = [first]
  for (stop, path) in stops {
    body.add(rtept(stop, path.map(lat => "<rpt lat='{lat}' lon='0'><Subclass/></rpt>").join("")))
    expected += [stop] + path
  }

  expect outline("<gpx><rte>{body}</rte><rte>{body}</rte></gpx>") == "{expected} {expected}"
}

test "the rules for points hold along a path, and for the point after it" {
  (path, number, flaw) = each(
    ("<rpt lon='0'/>", 2, Flaw.no_latitude),
    ("<rpt lat='0' lon='181'/>", 2, Flaw.bad_longitude),
    ("<rpt lat='0' lon='-90'/><rpt lat='0' lon='91'/>", 3, Flaw.leap),
    ("<rpt lat='0' lon='-90'/>", 3, Flaw.leap),
  )

  expect parse(
    "<gpx><rte>{rtept(1, path)}<rtept lat='0' lon='91'/></rte></gpx>"
  ) fails Error.bad_point(1, number, flaw)
}

// Where points belong. Each element is inside the one before it.
const homes: List<Text> = [
  "trk trkseg trkpt",
  "rte rtept",
  "rte rtept extensions gpxx:RoutePointExtension gpxx:rpt",
]

// The nests that differ from this one by an element that's dropped, added or replaced.
fn slips_of(nest: [Text]) -> List<List<Text>> {
  var slips = List<List<Text>>()
  for at in 0..nest.size {
    slips.push(nest[..at] + nest[at + 1..])
    for name in "trk trkseg trkpt rte rtept extensions RoutePointExtension rpt wpt".words() {
      for element in [copy name, "gpxx:{name}", "x:{name}"] {
        slips.push(nest[..at] + [element] + nest[at..])
        slips.push(nest[..at] + [element] + nest[at + 1..])
      }
    }
  }

  slips
}

// Puts the nest after a part of one point, and gives each element its depth for a latitude.
fn file_with(nest: [Text]) -> Text {
  var inner = ""
  for at, element in reverse nest {
    inner = "<{element} lat='{at + 1}' lon='0'>{inner}</{element}>"
  }

  prefixes = "xmlns:gpxx='{garmin}' xmlns:x='https://www.topografix.com/GPX/1/1'"
  "<gpx {prefixes}><rte><rtept lat='0' lon='0'/></rte>{inner}</gpx>"
}

test "wherever a point is, it's read, or refuses the file, or is some other extension" (pick: u16) {
  home = each(homes).words().map(element => copy element)
  slips = slips_of(home)
  for nest in slips + slips_of(slips[Int(pick) % slips.size]) {
    var read_depths = List<Int>(), is_refused = false
    for at, element in nest {
      if homes.has(nest[..at + 1].join(" ")) {
        read_depths.push(at + 1)
      } else if element.ends_with("trkpt") or element.ends_with("rtept") {
        is_refused = is_refused or not nest[..at].has("extensions")
      }
    }

    if is_refused {
      expect parse(file_with(nest)) fails :stray_point(1)
    } else {
      expect outline(file_with(nest))
        == if read_depths.is_empty() { "[0]" } else { "[0] {read_depths}" }
    }
  }
}
