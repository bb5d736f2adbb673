// Turns effort into distance from the center. Distances are exact decimals, which the SVG gets as
// they are, so no later rounding can change which of two pages is closer.
import ./effort { Effort }

pub type Pixels = Decimal(2)

// An effort of 0 is at `hub`, and each ring is `ring_gap` further out and costs `ring_effort` more.
pub data Scale { hub: Pixels, ring_gap: Pixels, ring_effort: Effort, ring_count: Size }
  where hub >= 0 and ring_gap >= 0 and ring_effort > 0

const max_rings = 8

// Chooses a round effort for each ring, so that the last ring takes in the costliest thing.
pub fn Scale.covering(costliest: Effort, hub: Pixels, span: Pixels) -> Scale {
  var step = 1, turn = 0
  while step * max_rings < costliest.units {
    step = if turn % 3 == 1 { step / 2 * 5 } else { step * 2 }  // 1, 2, 5, 10, 20, 50 and so on.
    turn += 1
  }

  ring_count = costliest.units.ceil_div(step)
  ring_gap = span.div(max(ring_count, 1), :down)
  Scale { hub, ring_gap, ring_effort: Effort.units(step), ring_count }
}

pub fn Scale.radius(self, effort: Effort) -> Pixels {
  claim result.units == @exact_radius(effort)

  @hub + Pixels.units(Int(i128(effort.units) * @ring_gap.units / @ring_effort.units))
}

pub spec fn Scale.exact_radius(self, effort: Effort) -> Int {
  opaque
  @hub.units + effort.units * @ring_gap.units / @ring_effort.units
}

pub proof fn more_effort_is_no_closer(scale: Scale, less: Effort, more: Effort) {
  about scale.exact_radius(less), scale.exact_radius(more)

  require 0 <= less <= more

  claim 0 <= scale.exact_radius(less) <= scale.exact_radius(more)
}

pub fn Scale.rim(self) -> Pixels { @hub + @ring_gap * @ring_count }

pub fn to_float(pixels: Pixels) -> F64 { F64(pixels.units) / 100 }

test "rings are a round effort apart, and the last takes in the costliest" {
  scale = Scale.covering(33, hub: 60, span: 420)
  expect scale == Scale { hub: 60, ring_gap: 60, ring_effort: 5, ring_count: 7 }
  expect scale.radius(0) == 60 and scale.radius(7.5) == 150 and scale.radius(35) == scale.rim()
  expect Scale.covering(0, hub: 60, span: 420).rim() == 60
}

test "nothing is beyond the rim" (thousandths: u32, multiple: u16) {
  costliest = Effort.units(Int(thousandths) * multiple)
  scale = Scale.covering(costliest, hub: 60, span: 420)
  expect scale.ring_count <= max_rings and scale.radius(costliest) <= scale.rim() <= 480
}
