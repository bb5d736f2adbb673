// Generated boards with a grid and uses, and a slow model of choosing cells for their favorites. It
// shares no code with the program.
import random
import ./sample_boards { Cell, PageNumber, Phrase, Place, Sample, Walk, full_sample }
import ./suggestions { Suggestion }
import ./survey { Survey }

pub fn suggestions_for(survey: Survey) -> List<Suggestion> {
  suggestions.suggest(survey, survey.preferences.grid else panic("the board has no grid"))
}

pub type Few = Int where 0 <= it <= 2

// The grid has the spare rows and columns beyond those that are written.
pub data Plan { sample: Sample, spare_rows: Few, spare_columns: Few, given_uses: [Few?; 4] }

// A board on which favorites compete for cells, and often find no room.
pub fn tight_plan(seed: Int) -> Plan {
  var rng = random.new(u64(seed) + 1), sample = full_sample(seed)
  (missing, scarcity) = (Phrase.all.filter(_ => rng.below(4) == 0), 1 + rng.below(20))
  for page, edit rows in sample.pages {
    for edit cells in rows {
      for edit cell in cells {
        if cell.says is some(phrase) and missing.has(phrase) { cell.says = none }

        // A link to its own page fills a cell, and changes no route.
        if is_empty(cell) and rng.below(scarcity) > 0 { cell.opens = PageNumber.of(page) }
      }
    }
  }

  var plan = Plan { sample, spare_rows: 0, spare_columns: 0, given_uses: [none; 4] }
  for edit uses in plan.given_uses { uses = Few.of(rng.below(4)) }
  plan
}

fn is_empty(cell: Cell) -> Bool { cell.says is none and cell.opens is none }

fn Plan.grid(self) -> (Int, Int) {
  var rows = 1, columns = 1
  for page in @sample.pages {
    rows = max(rows, page.size)
    for cells in page { columns = max(columns, cells.size) }
  }

  (rows + @spare_rows, columns + @spare_columns)
}

pub fn Plan.uses(self, phrase: Phrase) -> Int {
  @given_uses[Phrase.all.find(phrase) else panic("they're all listed")] else 1
}

pub fn Plan.file(self) -> Text {
  (rows, columns) = @grid()
  var text = "{@sample.file()}grid: {rows} by {columns}\n"
  for index, phrase in Phrase.all {
    if @sample.favorites.has(phrase) and @given_uses[index] is some(uses) {
      text += "favorite: {phrase.name} | {uses} a day\n"
    }
  }

  text
}

// The best walk to each cell in the grid that has no button, on the pages that may have a new one.
fn Plan.walks_to_free_cells(self) -> List<Walk> {
  (rows, columns) = @grid()
  var found = List<Walk>()
  for page, written in @sample.pages {
    walk = @sample.best_walk_to(page) else continue
    if @sample.has_no_way_back(page) { continue }
    for row in 0..rows {
      for column in 0..columns {
        if written.get(row)?.get(column) is some(cell) and not is_empty(cell) { continue }
        (waits, presses) = (walk.waits + row + column, walk.presses + 2)
        found.push(Walk { ..walk, waits, presses, last: Place { page, row, column } })
      }
    }
  }

  found
}

// How she says a favorite today, and how she would with its new button.
pub data Move { phrase: Phrase, today: Walk?, new: Walk? }

pub fn Plan.verdict(self, move: Move) -> Str {
  walk = move.new else return "no room"
  if @sample.is_buried(walk) { "buried" } else { "ok" }
}

// In thousandths.
pub fn Plan.saving(self, move: Move) -> Int? {
  (@sample.thousandths(try move.today) - @sample.thousandths(try move.new)) * @uses(move.phrase)
}

pub fn Plan.last_line(self) -> Text {
  moves = @moves()
  if moves.is_empty() { return "No favorite needs a new button." }
  "In all, this saves {sample_boards.shown(moves.sum(move => @saving(move) else 0))} a day."
}

pub fn Plan.moves(self) -> List<Move> {
  sample = @sample
  var free = @walks_to_free_cells(), moves = List<Move>()
  for phrase in sample.worst_off_first().sorted_by(each => -@uses(each)) {
    today = sample.best_walk_saying(phrase)
    var allowed = copy free
    if today is some(shown) {
      if not sample.is_buried(shown) { continue }
      trail = sample.trail_to(shown.last.page)
      allowed.retain(walk => {
        trail.has(walk.last.page) and sample.thousandths(walk) < sample.thousandths(shown)
      })
    }

    new = sample.best(allowed)
    free.retain(walk => walk != new)
    moves.push(Move { phrase, today, new })
  }

  moves
}
