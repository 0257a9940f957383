<?xml version="1.0" encoding="UTF-8"?>
<gpx version="1.1" creator="handheld" xmlns="http://www.topografix.com/GPX/1/1" xmlns:x="urn:example:extras">
 <metadata><name>Summer trails</name><bounds minlat="46" minlon="-122" maxlat="47" maxlon="-121"/></metadata>
 <wpt lat="46.7860" lon="-121.7350"><name>Car park</name></wpt>
 <trk>
  <name>Ridge Trail</name>
  <trkseg>
   <trkpt lat="46.8500" lon="-121.7600"><ele>1650.2</ele><time>2026-07-04T08:00:00Z</time></trkpt>
   <trkpt lat="46.8512" lon="-121.7531"><name>Spring</name></trkpt>
   <trkpt lat="46.8523" lon="-121.7462"><extensions><x:trkpt lat="10" lon="10"/></extensions></trkpt>
   <trkpt lat="46.8561" lon="-121.7455"/>
  </trkseg>
 </trk>
</gpx>
