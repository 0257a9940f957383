// Reads the tracks and routes of a GPX file.
import scan
import unicode
import ./earth { Latitude, Location, degree }
import ./grid { Zoom }
import ./route { Part }
import ./xml { Tag }

// A `trkseg` or an `rte` that has points, with the name of its `trk` or `rte`.
pub data Segment { name: Text, points: List<Location> } where points.size > 0

pub fn Segment.on_grid(self, zoom: Zoom) -> Part {
  claim route.is_route(result.legs)

  // The legs join each point to the next, so none is skipped and none leads to another part.
  claim result.legs.size == max(@points.size - 1, 1)
  claim every i, leg in result.legs {
    leg.from == @points[i].point(zoom)
      and leg.to == @points[min(i + 1, @points.size - 1)].point(zoom)
  }

  Part { name: @name, legs: route.legs_through(@points.map(location => location.point(zoom))) }
}

// How far the parts get from the equator, to the north or the south. A leg stays between the
// latitudes of its ends.
pub fn farthest_latitude(segments: [Segment]) -> Latitude {
  claim every segment in segments {
    every point in segment.points { point.latitude.abs() <= result }
  }

  claim result == 0 or any segment in segments {
    any point in segment.points { point.latitude.abs() == result }
  }

  var farthest: Latitude = 0
  for segment in segments {
    for point in segment.points { farthest = max(farthest, point.latitude.abs()) }
  }

  farthest
}

pub table Flaw  | text: Str {
  no_latitude   | "lat is missing"
  no_longitude  | "lon is missing"
  bad_latitude  | "lat has to be a number from -85.05 to 85.05"
  bad_longitude | "lon has to be a number from -180 to 180"
  leap          | "it's over 180 degrees of longitude from the point before it"
}

pub type Error =
  | not_utf8
  | malformed(xml.Error)
  | not_gpx
  | no_parts
  | stray_point(line: Int)
  | bad_point(part: Int, point: Int, flaw: Flaw)

pub Error is Shown {
  fn text(self) -> Text {
    match self {
      :not_utf8 => "not well-formed: it isn't UTF-8"
      :malformed(error) => "line {error.line}: {error.problem.text}"
      :not_gpx => "not GPX: the root isn't the gpx element of GPX 1.0 or 1.1"
      :no_parts => "no trkseg or rte has any points"
      :stray_point(line) => {
        rule = "a trkpt has to be in a trk's trkseg, and an rtept in an rte"
        "line {line}: {rule}, all in GPX's namespace"
      }
      :bad_point(part, point, flaw) => "part {part}, point {point}: {flaw.text}"
    }
  }
}

// Whether a route's file is to be read as GPX.
pub fn is_markup(file: [u8]) -> Bool {
  (file.strip_prefix("\u{feff}") else file).trim_start().starts_with("<")
}

type Namespace = gpx | garmin | other

fn namespace_of(tag: Tag) -> Namespace {
  match tag.namespace {
    "" | "http://www.topografix.com/GPX/1/0" | "http://www.topografix.com/GPX/1/1" => :gpx
    "http://www.garmin.com/xmlschemas/GpxExtensions/v3" => :garmin
    else => :other
  }
}

// What an element is to us. Points are sought in `other` elements too, only to refuse them.
type Element =
  | gpx
  | trk
  | rte
  | trkseg
  | name
  | trkpt
  | rtept
  | rtept_extensions
  | path  // where Garmin's planners keep the way from an `rtept` to the next
  | rpt
  | stray_point
  | extension
  | other

table child_of(parent: Element, namespace: Namespace, name: Str) -> Element {
  :rtept_extensions          | :garmin | "RoutePointExtension" => :path
  :path                      | :garmin | "rpt"                 => :rpt
  :rtept_extensions or :path | _       | _                     => :extension
  :rpt or :extension         | _       | _                     => :extension
  :rtept                     | :gpx    | "extensions"          => :rtept_extensions
  _                          | :gpx    | "extensions"          => :extension
  :gpx                       | :gpx    | "trk"                 => :trk
  :gpx                       | :gpx    | "rte"                 => :rte
  :trk                       | :gpx    | "trkseg"              => :trkseg
  :trk or :rte               | :gpx    | "name"                => :name
  :trkseg                    | :gpx    | "trkpt"               => :trkpt
  :rte                       | :gpx    | "rtept"               => :rtept
  _                          | _       | "trkpt" or "rtept"    => :stray_point
  _                          | _       | _                     => :other
}

// The root has no parent.
fn element_of(tag: Tag, parent: Element?) -> Element {
  namespace = namespace_of(tag)
  match parent {
    none => if namespace == :gpx and tag.name == "gpx" { :gpx } else { fail Error.not_gpx }
    some(outer) => child_of(outer, namespace, tag.name)
  }
}

// Returns the parts, in the file's order.
pub fn parse(file: [u8]) -> List<Segment> {
  text = file.utf8() else fail Error.not_utf8
  var reader = Reader { document: text }
  xml.read(text, event => reader.handle(event)) catch xml.Error(e) { fail Error.malformed(e) }
  if reader.segments.is_empty() { fail Error.no_parts }
  reader.segments
}

type Reader {
  document: Str,
  open: List<Element> = [],  // the innermost is last
  track: Track = Track {},
  segments: List<Segment> = [],  // those of the tracks that have closed
}

// What's been read of the `trk` or `rte` that's open. Its name may come after its points, so its
// segments are made only when it closes.
type Track {
  name: Text = "",
  name_text: Text = "",                          // what's in the open `name`
  points: List<Location> = [],                   // those of the open `trkseg` or `rte`
  points_by_segment: List<List<Location>> = [],  // those of the ones that have closed
}

fn Reader.handle(edit self, event: xml.Event) {
  match event {
    :open(tag) => @open_element(tag)
    :text(text) => if @open.last() == some(:name) { @track.add_to_name(text) }
    :close => @close_element()
  }
}

fn Reader.open_element(edit self, tag: Tag) {
  element = element_of(tag, @open.last())
  @open.push(element)
  if element == :stray_point {
    fail Error.stray_point(scan.position(@document, tag.offset).line)
  }

  if element is :trkpt | :rtept | :rpt { @add_point(tag) }
}

fn Reader.add_point(edit self, tag: Tag) {
  point = read_point(tag, @track.points.last()) catch flaw {
    part = @segments.size + @track.points_by_segment.size + 1
    fail Error.bad_point(part, @track.points.size + 1, flaw)
  }

  @track.points.push(point)
}

fn Reader.close_element(edit self) {
  element = @open.pop() else panic("only an open element is closed")
  if element == :name { @track.end_name() }
  if element is :trkseg | :rte { @track.end_segment() }
  if element is :trk | :rte { @end_track() }
}

fn Reader.end_track(edit self) {
  Track { name, points_by_segment, .. } = replace(edit @track, Track {})
  for points in take points_by_segment { @segments.push(Segment { name, points }) }
}

// The first name that isn't empty counts.
fn Track.add_to_name(edit self, text: Str) {
  if @name.is_empty() { @name_text.add(text) }
}

fn Track.end_name(edit self) {
  if @name.is_empty() { @name = unicode.words(@name_text).join(" ") }
  @name_text.clear()
}

fn Track.end_segment(edit self) {
  if not @points.is_empty() { @points_by_segment.push(replace(edit @points, [])) }
}

fn read_point(tag: Tag, previous: Location?) -> Location {
  lat = tag.attribute("lat") else fail Flaw.no_latitude
  lon = tag.attribute("lon") else fail Flaw.no_longitude
  latitude = earth.parse_latitude(lat.trim()) else fail Flaw.bad_latitude
  longitude = earth.parse_longitude(lon.trim()) else fail Flaw.bad_longitude

  // The grid doesn't wrap, so such a leg would be checked the wrong way round the earth.
  if previous is some(before) and (longitude - before.longitude).abs() > 180 * degree {
    fail Flaw.leap
  }

  Location { latitude, longitude }
}
