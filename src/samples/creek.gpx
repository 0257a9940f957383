<gpx version="1.1" creator="handheld"><trk><name>Creek Path</name>
<trkseg><trkpt lat="46.851" lon="-121.76"/><trkpt lat="46.851" lon="-121.754"/><trkpt lat="46.851" lon="-121.7571"/><trkpt lat="46.8511" lon="-121.754"/><trkpt lat="46.8511" lon="-121.7571"/></trkseg>
<trkseg><trkpt lat="46.8512" lon="-121.7571"/><trkpt lat="46.8512" lon="-121.754"/><trkpt lat="46.8512" lon="-121.758"/><trkpt lat="46.8513" lon="-121.754"/></trkseg>
</trk></gpx>
