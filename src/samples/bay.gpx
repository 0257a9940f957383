<g:gpx version='1.1' creator='planner' xmlns:g='http://www.topografix.com/GPX/1/1'>
<g:rte><g:rtept lon='174.7950' lat='-41.2950'/></g:rte>
<g:trk><g:name> Bay &amp; <![CDATA[<Bluff>]]>
  T&#257;ne </g:name>
<g:trkseg/>
<g:trkseg><g:trkpt lat='-41.2900' lon='174.7700'/><!-- <g:trkpt lat='0' lon='0'/> --><g:trkpt lat='-41.2900' lon='174.7900'/></g:trkseg>
<g:trkseg><g:trkpt lat='-41.2900' lon='174.8630'/><g:trkpt lat='-41.3050' lon='174.8630'/></g:trkseg>
</g:trk></g:gpx>
