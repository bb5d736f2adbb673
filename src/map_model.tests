// What the round part of the picture must show, going by the slow models. It shares no code with
// what draws it.
import ./sample_boards { Sample, Walk, shown }
import ./sample_plans { Plan }
import ./seen_map { Color, Look, Point, SeenMap, center, is_about }

pub fn expect_map(seen: SeenMap, sample: Sample, things: [Thing]) {
  expect_markers(seen, things)
  expect_rings(seen, things)
  expect_limit(seen, sample)
  expect_lines(seen, things)
  expect_wedges(seen, sample)
  expect_arrows(seen, sample)
  expect_labels(seen, sample, things)
  expect_legible(seen)
}

// A page, a favorite or a suggestion that should have a marker. Its effort is in thousandths.
pub data Thing { name: Text, look: Look, walk: Walk, effort: Int }

pub fn things_on(sample: Sample) -> List<Thing> {
  var things = List<Thing>()
  for page in 1..sample.pages.size {
    walk = sample.best_walk_to(page) else continue
    look: Look = if sample.has_no_way_back(page) { :no_entry } else { :dot }
    things.push(Thing { name: "P{page}", look, walk, effort: sample.thousandths(walk) })
  }

  for favorite in Set.of(sample.favorites) {
    walk = sample.best_walk_saying(favorite) else continue
    look: Look = if sample.is_buried(walk) { :star_on_red } else { :gold_star }
    things.push(Thing { name: favorite.name, look, walk, effort: sample.thousandths(walk) })
  }

  things
}

pub fn things_suggested(plan: Plan) -> List<Thing> {
  plan.moves().filter_map(move => {
    walk = try move.new
    name = "{move.phrase.name}, if added"
    Thing { name, look: :boxed_plus, walk, effort: plan.sample.thousandths(walk) }
  })
}

fn expect_markers(seen: SeenMap, things: [Thing]) {
  expect seen.markers().size == things.size
  for thing in things {
    marker = seen.marker(thing.name)
    expect marker.look == thing.look
    expect marker.tip == "{thing.name}: effort {shown(thing.effort)} ({thing.walk.counts()})"
  }
}

// How far out an effort is, going by the numbers on the first two rings.
fn radius_by_rings(seen: SeenMap, effort: F64) -> F64 {
  [first, second, ..] = seen.rings() else panic("it takes two rings to read a scale")
  share = (effort - first.effort) / (second.effort - first.effort)
  first.radius + share * (second.radius - first.radius)
}

fn expect_rings(seen: SeenMap, things: [Thing]) {
  rings = seen.rings()
  expect rings.is_empty() == things.all(thing => thing.effort == 0)
  outermost = rings.last() else return

  for ring in rings {
    expect is_about(ring.radius, radius_by_rings(seen, ring.effort))
  }

  for thing in things {
    radius = seen.marker(thing.name).at.distance(center)
    expect is_about(radius, radius_by_rings(seen, shown(thing.effort)))
    expect shown(thing.effort) <= outermost.effort
  }
}

fn expect_limit(seen: SeenMap, sample: Sample) {
  rim_effort = seen.rings().last()?.effort else 0
  if sample.limit() is some(limit) and shown(limit) <= rim_effort and sample.favorites.size > 0 {
    radius = seen.limit() else panic("there's no dotted ring")
    expect is_about(seen.pale_radius(), radius)
    if rim_effort > 0 { expect is_about(radius, radius_by_rings(seen, shown(limit))) }

    for star in seen.markers().filter(marker => marker.look is :gold_star | :star_on_red) {
      expect (star.at.distance(center) > radius + 0.001) == (star.look == :star_on_red)
    }
  } else {
    expect seen.limit() is none
    expect seen.wedges().all(wedge => is_about(wedge.radius, seen.pale_radius()))
  }
}

fn page_at(seen: SeenMap, page: Int) -> Point {
  if page == 0 { center } else { seen.marker("P{page}").at }
}

fn expect_lines(seen: SeenMap, things: [Thing]) {
  (solid, dashed) = (seen.lines(), seen.dashed_lines())
  expect solid.size + dashed.size == things.size
  for thing in things {
    lines = if thing.look == :boxed_plus { dashed } else { solid }
    (from, to) = (page_at(seen, thing.walk.last.page), seen.marker(thing.name).at)
    expect lines.any(line => line.from.is_at(from) and line.to.is_at(to))
  }
}

// Two pages share a wedge just when their routes leave home for the same page.
fn expect_wedges(seen: SeenMap, sample: Sample) {
  var placed = List<(Int, Int)>()
  for page in 1..sample.pages.size {
    if sample.best_walk_to(page) is none { continue }
    at = page_at(seen, page)
    wedge = seen.wedges().find_where(wedge => {
      wedge.from < at.angle() < wedge.to and at.distance(center) < wedge.radius
    }) else panic("the page is in no wedge")

    first = sample.trail_to(page)[1]
    expect placed.all(
      ((other_wedge, other_first)) => (other_wedge == wedge) == (other_first == first)
    )
    placed.push((wedge, first))
  }
}

// An arrow stops at the edge of a marker, or of home's disc.
fn touches(seen: SeenMap, point: Point, page: Int) -> Bool {
  point.distance(page_at(seen, page)) < (if page == 0 { 47.0 } else { 12.0 })
}

fn expect_arrows(seen: SeenMap, sample: Sample) {
  ways = sample.long_ways()
  arrows = seen.arrows()
  expect arrows.size == min(ways.size, 6)
  for index, arrow in arrows {
    way = ways[index]
    expect touches(seen, arrow.from, way.walk.last.page) and touches(seen, arrow.to, way.to)
  }
}

table label_color(look: Look) -> Color {
  :no_entry    => :black
  :gold_star   => :gold
  :star_on_red => :red
  else         => :white
}

fn Thing.words(self) -> List<Text> {
  effort = shown(@effort)
  match @look {
    :dot => [@name, "{effort}"]
    :no_entry => [@name, "{effort}, no way back"]
    :boxed_plus => ["“{@name.trim_suffix(", if added")}”", "{effort} if added"]
    else => ["“{@name}”", "{effort}"]
  }
}

fn expect_labels(seen: SeenMap, sample: Sample, things: [Thing]) {
  all = seen.labels()
  for thing in things {
    label = all.first_where(each => each.words == thing.words()) else panic("it has no label")
    expect label.color == label_color(thing.look)
    expect label.points_to.distance(seen.marker(thing.name).at) < 10.1
  }

  extras = sample.long_ways().first_items(6).map(way => "+{shown(way.extra)}")
  expect all.filter(label => label.words[0] == "detour").map(label => label.words[1]) == extras
  expect all.size == things.size + extras.size
}

// No label, marker, arrowhead or ring's number is covered, or cut off by the edge of the picture.
pub fn expect_legible(seen: SeenMap) {
  expect seen.is_background_behind()
  (all, markers, heads) = (seen.labels(), seen.markers(), seen.arrowhead_points())
  expect markers.all(marker => seen.view.has(marker.at)) and heads.all(at => seen.view.has(at))
  for ring in seen.rings() {
    expect markers.all(marker => ring.digits.distance(marker.at) > 9.9)
    expect all.all(label => label.area.is_apart_from(ring.digits))
  }

  for index, label in all {
    area = label.area
    expect all[..index].all(other => other.area.is_apart_from(area))
    expect markers.all(marker => area.distance(marker.at) > 9.9) and area.distance(center) > 45.9
    expect not heads.any(point => area.has(point))
    expect seen.view.has(Point { x: area.left, y: area.top })
    expect seen.view.has(Point { x: area.right, y: area.bottom })
  }
}
