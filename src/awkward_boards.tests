// The texts of generated boards that are hard to draw, being crowded or having long words.
import random
import ./sample_plans { spare_plan }

// The pages and phrases in a sample's file, for a test to swap for more awkward ones.
pub const sample_names: List<Text> = [
  "P0", "P1", "P2", "P3", "P4", "P5", "yes", "no", "more", "stop",
]

// The text of a board that's too large for the model, on which things compete for room. Its weights
// have from one to six digits.
pub fn crowded_board(seed: Int) -> Text {
  var rng = random.new(u64(seed))
  most = 10.pow(1 + rng.below(6))
  var text = "wait: {rng.below(most)}\npress: {rng.below(most)}\n"

  page_count = 2 + rng.below(39)
  menu_count = 1 + rng.below(6)
  var cells = List<List<Text>>.filled(page_count, [])
  for page in 1..page_count {
    cells[rng.below(min(page, menu_count))].push("-> Page {page}")
    if rng.below(4) == 0 { cells[rng.below(page_count)].push("-> Page {page}") }
    if rng.below(4) > 0 { cells[page].push("-> Page 0") }
    if rng.below(2) == 0 {
      text += "favorite: Phrase {page}\n"
      cells[rng.below(page)].push("Phrase {page}")
    }
  }

  for page, edit on_page in cells {
    rng.shuffle(edit on_page)
    text += "page: Page {page}\n"
    for row in on_page.chunks(5) { text += "| {row.join(" | ")}\n" }
  }

  text
}

// A tight board whose numbers and names have any length, so that its lines wrap at any word.
pub fn board_that_wraps(seed: Int) -> Text {
  var rng = random.new(u64(seed))
  var text = "wait: {random_number(edit rng, 6)}\npress: {random_number(edit rng, 6)}\n"
  if rng.below(2) == 0 { text += "buried above: {random_number(edit rng, 15)}\n" }

  var plan = spare_plan(seed)
  plan.sample.buried_above = none
  text += plan.file().lines()[2..].join("\n")
  for page in 0..6 {
    text = text.replace("P{page}", "P{page}{"i".repeat(rng.below(100))}")
  }

  text
}

// Has from one to `max_digits` digits before its point, and up to three after it.
fn random_number(edit rng: random.Rng, max_digits: Int) -> Text {
  "{rng.below(10.pow(1 + rng.below(max_digits)))}{["", ".5", ".25", ".125"][rng.below(4)]}"
}
