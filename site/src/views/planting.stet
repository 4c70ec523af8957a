// Scatters trees over the parts of the map where nothing else is.
import random
import ../rules/gates { Gate }
import ../rules/valley { Mill, Reach, Town }
import ../rules/works { Works }
import ./geography { Layout, Point, at }

// The trees are in order from back to front.
pub fn plant_trees(layout: Layout) -> List<Point> {
  var rng = random.new(11), trees = List<Point>()
  for _ in 0..70 {
    grove = at(rng.below(layout.width), rng.below(layout.height))
    for _ in 0..6 {
      spot = at(grove.x + rng.between(-36, 36), grove.y + rng.between(-24, 24))
      if is_free(spot, layout) and not trees.any(tree => is_near(tree, spot, 13)) {
        trees.push(spot)
      }
    }
  }

  trees.sorted_by(tree => tree.y)
}

fn is_free(spot: Point, layout: Layout) -> Bool {
  is_inland = if layout == :wide { spot.x < 715 } else { spot.y < 560 }

  // The trees are the same in every game, so that building moves none of them. They leave room only
  // for the mills of a valley with no works, and Marsh Mill's site is chosen to miss them.
  mills = Mill.all.filter(mill => Works {}.has_mill(mill))
  sites = mills.map(mill => layout.mill_site(mill)) + Town.all.map(town => layout.town_site(town))
  is_inland
    and not is_near(spot, layout.orchard, 66)
    and not sites.any(site => is_near(spot, at(site.x, site.y - 26), 90))
    and not Reach.all.any(reach => is_near(spot, layout.pool(reach), 70))
    and not Gate.all.any(gate => is_on_river(spot, layout.route(gate)))
}

fn is_on_river(spot: Point, points: [Point]) -> Bool {
  for index in 1..points.size {
    (from, to) = (points[index - 1], points[index])
    for step in 0..10 {
      between = at(from.x + (to.x - from.x) * step / 10, from.y + (to.y - from.y) * step / 10)
      if is_near(spot, between, 44) { return true }
    }
  }

  false
}

fn is_near(a: Point, b: Point, distance: Int) -> Bool {
  (a.x - b.x).pow(2) + (a.y - b.y).pow(2) < distance.pow(2)
}
