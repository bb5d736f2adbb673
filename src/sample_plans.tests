// Generated boards with a grid, uses and spare phrases, and a slow model of choosing cells for
// their favorites. It shares no code with the program.
import random
import ./sample_boards { Cell, PageNumber, Phrase, Place, Sample, Walk, full_sample }
import ./suggestions { Suggestion }
import ./survey { Survey }

pub fn suggestions_for(survey: Survey) -> List<Suggestion> {
  suggestions.suggest(survey, survey.preferences.grid else panic("the board has no grid"))
}

pub type Few = Int where 0 <= it <= 2

// The grid has the extra rows and columns beyond those that are written. An unwanted phrase is
// spare unless it's a favorite.
pub data Plan {
  sample: Sample,
  extra_rows: Few,
  extra_columns: Few,
  given_uses: [Few?; 4],
  unwanted: List<Phrase> = [],
}

// A board on which favorites compete for cells, and often find no room.
pub fn tight_plan(seed: Int) -> Plan {
  var rng = random.new(u64(seed) + 1), sample = full_sample(seed)
  (missing, scarcity) = (Phrase.all.filter(_ => rng.below(4) == 0), 1 + rng.below(20))
  for page, edit rows in sample.pages {
    for edit cells in rows {
      for edit cell in cells {
        if cell.says is some(phrase) and missing.has(phrase) { cell.says = none }

        // A link to its own page fills a cell, and changes no route.
        if is_empty(cell) and rng.below(scarcity) > 0 { cell.opens = PageNumber.of(page) }
      }
    }
  }

  var plan = Plan { sample, extra_rows: 0, extra_columns: 0, given_uses: [none; 4] }
  for edit uses in plan.given_uses { uses = Few.of(rng.below(4)) }
  plan
}

// A tight board on which one phrase is spare, and is on many buttons, with and without links.
pub fn spare_plan(seed: Int) -> Plan {
  var rng = random.new(u64(seed) + 2), plan = tight_plan(seed)
  plan.sample.favorites = [:yes, :no, :more]
  plan.unwanted = [:stop]
  rarity = 1 + rng.below(6)
  for page, edit rows in plan.sample.pages {
    for edit cells in rows {
      for edit cell in cells {
        if cell.says is none and cell.opens is some(target) and rng.below(rarity) == 0 {
          cell.says = :stop
          if target == page { cell.opens = none }
        }
      }
    }
  }

  plan
}

// A tight board of each kind.
pub fn tight_plans(seed: Int) -> List<Plan> { [tight_plan(seed), spare_plan(seed)] }

fn Plan.is_spare(self, phrase: Phrase) -> Bool {
  @unwanted.has(phrase) and not @sample.favorites.has(phrase)
}

const no_button = Cell { says: none, opens: none }

fn Plan.cell(self, place: Place) -> Cell {
  @sample.pages[place.page].get(place.row)?.get(place.column) else no_button
}

fn is_empty(cell: Cell) -> Bool { cell.says is none and cell.opens is none }

fn Plan.grid(self) -> (Int, Int) {
  var rows = 1, columns = 1
  for page in @sample.pages {
    rows = max(rows, page.size)
    for cells in page { columns = max(columns, cells.size) }
  }

  (rows + @extra_rows, columns + @extra_columns)
}

pub fn Plan.uses(self, phrase: Phrase) -> Int {
  @given_uses[Phrase.all.find(phrase) else panic("they're all listed")] else 1
}

pub fn Plan.file(self) -> Text {
  (rows, columns) = @grid()
  var text = "{@sample.file()}grid: {rows} by {columns}\n"
  for index, phrase in Phrase.all {
    if @sample.favorites.has(phrase) and @given_uses[index] is some(uses) {
      text += "favorite: {phrase.name} | {uses} a day\n"
    }

    if @is_spare(phrase) { text += "spare: {phrase.name.upper_ascii()}\n" }
  }

  text
}

// Takes out the spare buttons, cheapest first, and puts back each one that she would miss.
pub fn Plan.replaceable_places(self) -> List<Place> {
  walks = [0, 1, 2, 3, 4, 5].filter_map(page => @sample.best_walk_to(page))
  usable = walks.filter(walk => not @sample.has_no_way_back(walk.page()))
  to_spares = usable
    .flat_map(walk => @sample.selections(walk))
    .filter(((cell, _)) => cell.says is some(phrase) and @is_spare(phrase))
    .sorted_by(((_, walk)) => (@sample.thousandths(walk), walk.presses, walk.waits, walk.last))

  var left = copy @sample, places = List<Place>()
  for (cell, to_spare) in to_spares {
    Place { page, row, column } = to_spare.last
    left.pages[page][row][column] = no_button
    keeps_routes = walks[1..].all(walk => has_last_step(left, walk))
    if keeps_routes and not usable.any(walk => left.has_no_way_back(walk.page())) {
      places.push(to_spare.last)
    } else {
      left.pages[page][row][column] = cell
    }
  }

  places
}

// Whether she can get between the walk's last two pages with as many waits.
fn has_last_step(sample: Sample, walk: Walk) -> Bool {
  sample.selections(Walk { pages: [walk.last.page] }).any(((cell, step)) => {
    cell.opens is some(to) and to == walk.page() and step.waits == walk.last.row + walk.last.column
  })
}

// The best walk to each empty or spare cell in the grid, on the pages that may have a new one.
fn Plan.walks_to_free_cells(self) -> List<Walk> {
  (rows, columns) = @grid()
  replaceable = @replaceable_places()
  var found = List<Walk>()
  for page in 0..@sample.pages.size {
    walk = @sample.best_walk_to(page) else continue
    if @sample.has_no_way_back(page) { continue }
    for row in 0..rows {
      for column in 0..columns {
        last = Place { page, row, column }
        if not is_empty(@cell(last)) and not replaceable.has(last) { continue }
        (waits, presses) = (walk.waits + row + column, walk.presses + 2)
        found.push(Walk { ..walk, waits, presses, last })
      }
    }
  }

  found
}

// How she says a favorite today, how she would with its new button, and what was in that cell.
pub data Move { phrase: Phrase, today: Walk?, new: Walk?, was: Cell }

// Names all that she loses, unless the cell was empty.
pub fn Move.loss(self) -> Text? {
  var lost = List<Text>()
  if @was.says is some(phrase) { lost.push(phrase.name) }
  if @was.opens is some(page) { lost.push("its link to P{page}") }
  if lost.is_empty() { none } else { lost.join(" and ") }
}

pub fn Plan.verdict(self, move: Move) -> Str {
  walk = move.new else return "no room"
  if @sample.is_buried(walk) { "buried" } else { "ok" }
}

// In thousandths.
pub fn Plan.saving(self, move: Move) -> Int? {
  (@sample.thousandths(try move.today) - @sample.thousandths(try move.new)) * @uses(move.phrase)
}

pub fn Plan.last_line(self) -> Text {
  moves = @moves()
  if moves.is_empty() { return "No favorite needs a new button." }
  "In all, this saves {sample_boards.shown(moves.sum(move => @saving(move) else 0))} a day."
}

pub fn Plan.moves(self) -> List<Move> {
  sample = @sample
  var free = @walks_to_free_cells(), moves = List<Move>()
  for phrase in sample.worst_off_first().sorted_by(each => -@uses(each)) {
    today = sample.best_walk_saying(phrase)
    var allowed = copy free
    if today is some(shown) {
      if not sample.is_buried(shown) { continue }
      trail = sample.trail_to(shown.last.page)
      allowed.retain(walk => {
        trail.has(walk.last.page) and sample.thousandths(walk) < sample.thousandths(shown)
      })
    }

    new: Walk? = allowed.min_by(walk => {
      has_button = not is_empty(@cell(walk.last))
      (sample.thousandths(walk), has_button, walk.presses, walk.waits, walk.last)
    })

    free.retain(walk => walk != new)
    was = if new is some(walk) { @cell(walk.last) } else { no_button }
    moves.push(Move { phrase, today, new, was })
  }

  moves
}
