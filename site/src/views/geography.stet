// Where things are on the map. The courses of the rivers follow from the rules in valley.stet.
import ../rules/gates { Gate }
import ../rules/valley { Mill, Place, Reach, Town, downstream, first_reach }

pub data Point { x: Int, y: Int }

pub fn at(x: Int, y: Int) -> Point { Point { x, y } }

pub fn Point.translate(self) -> Text { "translate({@x} {@y})" }

// The rivers run across a wide screen, and down a tall one.
pub table Layout | width: Int | height: Int | mouth: Point | orchard: Point | boat: Point {
  wide           | 840        | 480         | at(815, 345) | at(520, 96)    | at(805, 195)
  tall           | 420        | 680         | at(245, 660) | at(245, 392)   | at(360, 632)
}

pub table coast(layout: Layout) -> Str {
  :wide => "M795-9C740 70 800 130 765 200S745 290 760 335 715 420 738 489H849V-9Z"
  :tall => "M-9 625C60 600 120 630 190 606S310 610 350 590 400 580 429 586V689H-9Z"
}

pub table waves(layout: Layout) -> List<Point> {
  :wide => [at(793, 130), at(783, 250), at(799, 395), at(765, 430)]
  :tall => [at(30, 648), at(130, 640), at(290, 628)]
}

pub fn Layout.spout(self, gate: Gate) -> Point {
  @either(at(0, 80 + Int(gate) * 160), at(70 + Int(gate) * 140, 0))
}

pub fn Layout.pool(self, reach: Reach) -> Point {
  match reach {
    :weir_mill => @either(at(205, 100), at(68, 165))
    :high_mill => @either(at(95, 262), at(205, 85))
    :low_mill => @either(at(245, 286), at(212, 200))
    :alderford => @either(at(395, 190), at(138, 320))
    :meadow => @either(at(545, 200), at(110, 425))
    :marsh => @either(at(190, 418), at(352, 110))
    :reeds => @either(at(445, 400), at(352, 405))
    :saltmouth => @either(at(665, 325), at(245, 535))
  }
}

pub fn Layout.mill_site(self, mill: Mill) -> Point {
  pool = @pool(mill.reach)

  // Marsh Mill has to keep clear of the trees, and of a tall map's edge.
  if mill == :marsh {
    return at(pool.x + (if self == :wide { 8 } else { 28 }), pool.y - 42)
  }

  @either(at(pool.x - 4, pool.y - 42), at(pool.x + 50, pool.y - 32))
}

// Where a mill's earnings are shown, measured from the mill.
pub fn Layout.earnings_offset(self, mill: Mill) -> Point {
  if self == :tall and mill == :marsh { at(12, 78) } else { at(58, -10) }
}

pub fn Layout.town_site(self, town: Town) -> Point {
  match town {
    :alderford => @either(at(410, 140), at(262, 326))
    :saltmouth => @either(at(688, 272), at(92, 565))
  }
}

fn Layout.either(self, wide: Point, tall: Point) -> Point {
  if self == :wide { wide } else { tall }
}

// The points that a gate's cards pass, from the dam to the sea.
pub fn Layout.route(self, gate: Gate) -> List<Point> {
  var points: List<Point> = [@spout(gate)], place = Place.river(first_reach(gate))
  while place is :river(reach) {
    points.push(@pool(reach))
    place = downstream(place)
  }

  points + [@mouth]
}

// An SVG path along a gate's route. It points straight downstream at each pool, so that rivers
// merge smoothly.
pub fn Layout.course(self, gate: Gate) -> Text {
  points = @route(gate)
  var path = "M{points[0].x} {points[0].y}"
  for index in 1..points.size {
    (from, to) = (points[index - 1], points[index])
    middle = at((from.x + to.x) / 2, (from.y + to.y) / 2)
    leaving = @either(at(middle.x, from.y), at(from.x, middle.y))
    arriving = @either(at(middle.x, to.y), at(to.x, middle.y))
    path.add("C{leaving.x} {leaving.y} {arriving.x} {arriving.y} {to.x} {to.y}")
  }

  path
}
