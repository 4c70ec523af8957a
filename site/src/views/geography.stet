// Where things are on the map. The courses of the rivers follow from the rules in valley.stet.
import random
import ../rules/gates { Gate }
import ../rules/valley { Mill, Place, Reach, Town, downstream, first_reach }

pub data Point { x: Int, y: Int }

pub const width = 840
pub const height = 480

fn at(x: Int, y: Int) -> Point { Point { x, y } }

pub fn Point.translate(self) -> Text { "translate({@x} {@y})" }

pub table pool(reach: Reach) -> Point {
  :weir_mill => at(205, 100)
  :high_mill => at(95, 262)
  :low_mill  => at(245, 286)
  :alderford => at(395, 190)
  :meadow    => at(545, 200)
  :marsh     => at(190, 418)
  :reeds     => at(445, 400)
  :saltmouth => at(665, 325)
}

pub fn spout(gate: Gate) -> Point { at(0, 80 + Int(gate) * 160) }

pub const river_mouth = at(815, 345)

pub const coast = "M795-9C740 70 800 130 765 200S745 290 760 335 715 420 738 489H849V-9Z"

pub table mill_site(mill: Mill) -> Point {
  :weir => at(205, 58)
  :high => at(95, 220)
  :low  => at(235, 243)
}

pub table town_site(town: Town) -> Point {
  :alderford => at(410, 140)
  :saltmouth => at(688, 272)
}

pub const orchard_site = at(520, 96)

pub fn position_of(place: Place) -> Point {
  if place is :river(reach) { pool(reach) } else { river_mouth }
}

// The points that a gate's cards pass, from the dam to the sea.
pub fn route(gate: Gate) -> List<Point> {
  var points: List<Point> = [spout(gate)], place = Place.river(first_reach(gate))
  while place is :river(reach) {
    points.push(pool(reach))
    place = downstream(place)
  }

  points + [river_mouth]
}

// An SVG path along a gate's route. It's level at each pool, so that rivers merge smoothly.
pub fn course(gate: Gate) -> Text {
  points = route(gate)
  var path = "M{points[0].x} {points[0].y}"
  for index in 1..points.size {
    (from, to) = (points[index - 1], points[index])
    middle = (from.x + to.x) / 2
    path.add("C{middle} {from.y} {middle} {to.y} {to.x} {to.y}")
  }

  path
}

// Scatters trees over the land that's free, from back to front.
pub fn plant_trees() -> List<Point> {
  var rng = random.new(11), trees = List<Point>()
  for _ in 0..46 {
    grove = at(rng.below(width), rng.below(height))
    for _ in 0..6 {
      spot = at(grove.x + rng.between(-36, 36), grove.y + rng.between(-24, 24))
      if is_free(spot) and not trees.any(tree => is_near(tree, spot, 13)) { trees.push(spot) }
    }
  }

  trees.sorted_by(tree => tree.y)
}

fn is_free(spot: Point) -> Bool {
  buildings = Mill.all.map(mill => mill_site(mill)) + Town.all.map(town => town_site(town))
  spot.x < 715
    and not is_near(spot, orchard_site, 66)
    and not buildings.any(site => is_near(spot, at(site.x, site.y - 20), 82))
    and not Reach.all.any(reach => is_near(spot, pool(reach), 70))
    and not Gate.all.any(gate => is_on_river(spot, route(gate)))
}

fn is_on_river(spot: Point, points: [Point]) -> Bool {
  for index in 1..points.size {
    (from, to) = (points[index - 1], points[index])
    for step in 0..10 {
      between = at(from.x + (to.x - from.x) * step / 10, from.y + (to.y - from.y) * step / 10)
      if is_near(spot, between, 44) { return true }
    }
  }

  false
}

fn is_near(a: Point, b: Point, distance: Int) -> Bool {
  (a.x - b.x).pow(2) + (a.y - b.y).pow(2) < distance.pow(2)
}
