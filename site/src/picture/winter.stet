// The backcloth for the ten thousand years, in the browns of an old print.
import /site/src/rules/geometry { mix, ramp }
import ./mountains { Mountains, under_firn }
import ./noise { hills }
import ./raster { rgb }

const darkest = rgb(30.0, 26.0, 24.0)
const lightest = rgb(244.0, 234.0, 212.0)

pub fn pixels(mountains: Mountains) -> List<u8> {
  raster.pixels((column, row) => {
    altitude = mountains.altitude.get(column, row)
    if altitude < 0.0 { return none }
    place = raster.place_of(column, row)
    light = mountains.light.get(column, row)
    drifts = hills(place.x / 170.0, place.y / 38.0, 4)
    tundra =
      mix(0.72, 0.56, ramp(place.y, 250.0, 800.0)) + drifts * 0.03 + ramp(drifts, 0.3, 0.42) * 0.07
    rock = mix(tundra, 0.44, ramp(altitude, 2.0, 45.0))
    snow = ramp(altitude + drifts * 14.0 - light.abs() * 45.0, 62.0, 78.0)
    tone = mix(rock, 0.8, snow) + light * 0.3
    haze = ramp(place.y + altitude, 275.0, 205.0) * 0.5
    under_firn(darkest.mix(lightest, mix(tone, 0.72, haze)), altitude, light)
  })
}
