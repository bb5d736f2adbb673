// What the panel must say, going by the slow models. It shares no code with what writes it.
import ./map_model { things_on }
import ./sample_boards { LongWay, Phrase, Sample, shown }
import ./sample_plans { Move, Plan }

// This is written as `SeenMap.panel` reads it.
pub fn panel_of(sample: Sample, asked_for: Plan? = none) -> Text {
  var parts: List<Text> = [
    "Effort map The further from the center, the more effort.",
    "A wait counts {shown(500 * sample.wait)}, and a press counts {shown(500 * sample.press)}.",
    "[dot] A page, hanging from its cheapest route",
  ]
  if not sample.favorites.is_empty() {
    if sample.limit() is some(limit) {
      source = if sample.buried_above is none { ", the effort of the middle phrase" } else { "" }
      parts.push("[dotted_line] A favorite is buried above {shown(limit)}{source}")
    }
  }

  if asked_for is some(plan) and plan.moves().any(move => move.new is not none) {
    parts.push("[boxed_plus] A suggested button, not on the board yet")
  }

  if not sample.favorites.is_empty() { parts.push("Favorites") }
  for favorite in sample.worst_off_first() { parts.push(favorite_entry(sample, favorite)) }

  if asked_for is some(plan) {
    parts.push("Suggestions")
    for move in plan.moves() { parts.push(suggestion_entry(plan, move)) }
    parts.push(plan.last_line())
  }

  ways = sample.long_ways()
  if not ways.is_empty() { parts.push("Costly detours") }
  for way in ways.first_items(6) { parts.push(detour_entry(sample, way)) }
  if ways.size > 6 { parts.push("The report lists {ways.size - 6} more.") }

  traps = things_on(sample).filter(thing => thing.look == :no_entry).sorted_by(trap => trap.effort)
  if not traps.is_empty() {
    parts.push("Pages with no way back [no_entry] {traps.map(trap => trap.name).join(", ")}")
  }

  lost = [1, 2, 3, 4, 5].filter(page => sample.best_walk_to(page) is none).map(page => "P{page}")
  if not lost.is_empty() {
    parts.push("Pages that can't be reached [broken_circle] {lost.join(", ")}")
  }

  parts.join(" ")
}

fn favorite_entry(sample: Sample, favorite: Phrase) -> Text {
  name = favorite.name
  page = sample.first_page_with(favorite)
    else return "[broken_circle] {name} missing It isn't on any page."
  walk = sample.best_walk_saying(favorite)
    else return "[broken_circle] {name} out of reach It's on P{page}, which can't be reached."

  effort = shown(sample.thousandths(walk))
  route = "{sample.trail_text(walk)} · {walk.counts()}"
  if sample.is_buried(walk) {
    "[star_on_red] {name} buried, {effort} {route}"
  } else {
    "[gold_star] {name} {effort} {route}"
  }
}

fn suggestion_entry(plan: Plan, move: Move) -> Text {
  (name, uses) = (move.phrase.name, "{plan.uses(move.phrase).with_noun("use", "uses")} a day")
  walk = move.new else return "[broken_circle] {name} no room {uses}"
  saves = if plan.saving(move) is some(amount) { " · saves {shown(amount)} a day" } else { "" }
  goes = if move.loss() is some(lost) { " in place of {lost}" } else { "" }
  "[boxed_plus] {name} {plan.verdict(move)}, {shown(plan.sample.thousandths(walk))} Add at "
    + "{plan.sample.trail_text(walk)} · {walk.last.position()}{goes} "
    + "{walk.counts()} · {uses}{saves}"
}

fn detour_entry(sample: Sample, way: LongWay) -> Text {
  effort = sample.thousandths(way.walk)
  "[arrow] P{way.walk.last.page} to P{way.to} +{shown(way.extra)} Opens {way.opens()} and costs "
    + "{shown(effort)}, not {shown(effort - way.extra)} · {way.walk.last.position()}"
}
