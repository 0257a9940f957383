<gpx version="1.1" creator="planner" xmlns="http://www.topografix.com/GPX/1/1" xmlns:gpxx="http://www.garmin.com/xmlschemas/GpxExtensions/v3" xmlns:x="urn:example:extras">
<rte><name>Tarn Loop</name>
<rtept lat="46.8500" lon="-121.7600"><extensions><gpxx:RoutePointExtension>
  <gpxx:Subclass>000000000000FFFFFFFFFFFFFFFFFFFFFFFF</gpxx:Subclass>
  <gpxx:rpt lat="46.8503" lon="-121.7580"/>
  <gpxx:rpt lat="46.8512" lon="-121.7531"><gpxx:Subclass>0300</gpxx:Subclass></gpxx:rpt>
  <x:rpt lat="10" lon="10"/>
</gpxx:RoutePointExtension></extensions></rtept>
<rtept lat="46.8514" lon="-121.7600"><extensions><gpxx:rpt lat="10" lon="10"/></extensions></rtept>
</rte></gpx>
