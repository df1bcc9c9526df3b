// Finds the places on the finished map where each kind of landform can really be seen.
import math { tau }
import /site/src/rules/geometry { Area, Point, at_angle, point }
import /site/src/rules/landscape { Landform, heft }
import ./atlas { Atlas }
import ./ground { slant }
import ./keepsakes
import ./mountains { Mountains }
import ./summer
import ./terrain { Terrain }

// The kinds that are lettered. Where there's too little room, the first are kept longest.
type Kind =
  | meeting
  | gift
  | garden
  | his_lake
  | her_tarn
  | their_lake
  | valley
  | moraines
  | ponds
  | esker
  | crag

fn kind_of(landform: Landform) -> Kind? {
  match (landform.form, landform.cause.who) {
    (:confluence(_), _) => :meeting
    (:standing_stone(_), _) => :gift
    (:lake(_, _), :he) => :his_lake
    (:lake(_, _), :she) => :her_tarn
    (:lake(_, _), :both) => :their_lake
    (:valley(_), _) => :valley
    (:moraines(_), _) => :moraines
    (:kettles(_), _) => :ponds
    (:esker(_, _), _) => :esker
    (:garden(_), _) => :garden
    (:crag(_), _) => :crag
    (:vale(_) | :scoured_ground(_) | :furrow(_, _), _) => none
  }
}

// A landform's name, and a place where it shows.
pub data Sight { name: Text, place: Point }

// Each kind has a few sights to choose from, and the earliest landform's come first. No name may
// cover a treasure. The `foremost` kinds are the meeting, her gift and, if there's one, a garden.
pub data Sights { kinds: List<List<Sight>>, treasures: List<Area>, foremost: Int = 2 }

const choices_of_a_kind = 8
const distance_between_choices = 25.0

pub fn Sights.new(mountains: Mountains, carved: Terrain, map: Atlas) -> Sights {
  entries = map.entries
  gifts = entries.filter_map(entry => {
    if entry.landform.form is :standing_stone(foot) { stone_at(foot) } else { none }
  })

  meetings = entries.filter_map(entry => {
    if entry.landform.form is :confluence(place) { place.surroundings(14.0) } else { none }
  })

  hidden = summer.hidden_ground(mountains, carved) + gifts
  has_garden = entries.any(entry => entry.landform.form is :garden(_))
  kinds = Kind.all
    .filter(kind => kind != :garden or has_garden)
    .map(kind => sights_of(kind, map, carved, hidden))
  Sights { kinds, treasures: gifts + meetings, foremost: if has_garden { 3 } else { 2 } }
}

fn stone_at(foot: Point) -> Area {
  Area { left: foot.x - 12.0, top: foot.y - 25.0, right: foot.x + 12.0, bottom: foot.y + 7.0 }
}

fn sights_of(kind: Kind, map: Atlas, carved: Terrain, hidden: [Area]) -> List<Sight> {
  // These four are on top of any other landform, and a gift is in front of the trees.
  is_on_top = kind is :meeting | :gift | :garden | :crag
  rivals = map.entries
    .filter(it => not is_on_top and kind_of(it.landform) != kind)
    .map(it => map.footprints[it.number])
  var found = List<Sight>()
  for entry in map.entries {
    if kind_of(entry.landform) != kind { continue }
    for place in places_on(entry.landform) {
      if found.any(sight => sight.place.distance_to(place) < distance_between_choices) { continue }
      if not is_carved(kind, carved, place) { continue }
      if kind != :gift and hidden.any(area => area.has(place)) { continue }
      if rivals.any(rival => rival.may_hide(map.footprints[entry.number], place)) { continue }
      if map.entry_at(place)?.number != entry.number { continue }
      found.push(Sight { name: entry.name, place })
      if found.size == choices_of_a_kind { return found }
    }
  }

  found
}

// Places all over a landform, from its middle outward.
fn places_on(landform: Landform) -> List<Point> {
  places: List<Point> = match landform.form {
    :confluence(place) => [place] + ring(place, 7.0)
    :standing_stone(foot) => [foot - point(0.0, 14.0), foot - point(0.0, 7.0)]
    :lake(center, radius) => [center] + ring(center, radius * 0.45) + ring(center, radius * 0.8)
    :kettles(ponds) => ponds
    :esker(center, reach) =>
      terrain.wriggle(center, reach, heft(landform.cause.who), landform.cause.year)
    :moraines(ridges) => ridges.flat_map(ridge => ridge.crest())
    // A river often runs down the middle.
    :valley(path) => path + path.flat_map(place => ring(place, 18.0))
    :garden(center) => keepsakes.blooms(center)
    :crag(foot) => [point(-9.0, -8.0), point(10.0, -8.0), point(-12.0, -26.0)].map(it => foot + it)
    :vale(_) | :scoured_ground(_) | :furrow(_, _) => []
  }

  middle = landform.form.middle()
  places.sorted_by(place => place.distance_to(middle).to_int_clamped())
}

fn ring(center: Point, radius: F64) -> List<Point> {
  List.filled_by(8, i => {
    way = at_angle(F64(i) * tau / 8.0)
    center + point(way.x, way.y * slant) * radius
  })
}

// The pixel is well out in the water, or well up on the land, with this kind's own shape.
fn is_carved(kind: Kind, carved: Terrain, place: Point) -> Bool {
  wetness = carved.water.wetness_at(place)
  (is_dry, heap) = (wetness < -5.0, carved.heap.at(place))
  match kind {
    :gift | :garden | :crag => true
    :meeting => wetness > 1.0
    :his_lake | :her_tarn | :their_lake | :ponds =>
      wetness > 3.0 and carved.water.pool.at(place) > 3.0
    :moraines | :esker => is_dry and heap > 4.0
    :valley => is_dry and heap == 0.0 and carved.depth.at(place) > 14.0
  }
}
