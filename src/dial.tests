import ./picture { seen_map_of }
import ./seen_map { center }

// Food is in the far corner of home, and also first on the first page.
const two_ways = "page: Home\n| -> Quick\n| | | | | -> Food\npage: Quick\n| -> Food\npage: Food"

// Returns the pages that a line is drawn from to Food.
fn food_hangs_from(text: Str) -> List<Text> {
  seen = seen_map_of(text)
  lines = seen.lines().filter(line => line.to.is_at(seen.marker("Food").at))
  pages: List<(Text, seen_map.Point)> = [("Home", center), ("Quick", seen.marker("Quick").at)]
  pages.filter(((_, at)) => lines.any(line => line.from.is_at(at))).map(((name, _)) => name)
}

test "a page's line comes from its cheapest route, even when another opens fewer pages" {
  expect food_hangs_from(two_ways) == ["Quick"]
  expect food_hangs_from("press: 3\n{two_ways}") == ["Home"]
}
