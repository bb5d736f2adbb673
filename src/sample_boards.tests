// Generated boards, and a slow model of scanning them that shares no code with the program.
import random
import ./board { Board }
import ./board_file
import ./routes { Choice }
import ./survey { Survey }

pub fn survey_of(text: Str) -> Survey {
  file = board_file.parse(text)
  Survey(file.board, file.preferences)
}

// There are few pages, phrases and weights, so that loops, repeats and ties are common.
pub type PageNumber = Int where 0 <= it <= 5
pub type Phrase = yes | no | more | stop
pub data Cell { says: Phrase?, opens: PageNumber? }
pub type Row = List<Cell> where it.size <= 4
pub type Rows = List<Row> where it.size <= 3
pub type Halves = Int where 0 <= it <= 7
pub type LimitHalves = Int where 0 <= it <= 60

pub data Sample {
  pages: [Rows; 6],
  wait: Halves,
  press: Halves,
  favorites: List<Phrase>,
  buried_above: LimitHalves? = none,
}

// A board with every cell filled and few links. Generated samples are mostly small, and seldom have
// a page that's cheaper by the longer way, or a phrase that's also on a page out of reach.
pub fn full_sample(seed: Int) -> Sample {
  var rng = random.new(u64(seed))
  var sample = Sample {
    pages: [[], [], [], [], [], []],
    wait: rng.below(8),
    press: rng.below(4),
    favorites: [:yes, :no, :more, :stop],
  }

  for edit rows in sample.pages {
    rows = List.filled_by(3, _ => List.filled_by(4, _ => random_cell(edit rng)))
  }

  if rng.below(2) == 0 { sample.buried_above = LimitHalves.of(rng.below(30)) }
  sample
}

fn random_cell(edit rng: random.Rng) -> Cell {
  Cell {
    says: if rng.below(5) == 0 { Phrase.all[rng.below(4)] } else { none },
    opens: if rng.below(5) == 0 { PageNumber.of(rng.below(6)) } else { none },
  }
}

pub fn Sample.file(self) -> Text {
  var text = "wait: {F64(@wait) / 2}\npress: {F64(@press) / 2}\n"
  if @buried_above is some(halves) { text += "buried above: {F64(halves) / 2}\n" }
  for favorite in @favorites { text += "favorite: {favorite.name}\n" }
  for number, rows in @pages {
    text += "page: P{number}\n"
    for row in rows {
      text += "|"
      for cell in row {
        if cell.says is some(phrase) { text += phrase.name }
        if cell.opens is some(target) { text += " -> P{target}" }
        text += "|"
      }

      text += "\n"
    }
  }

  text
}

// The pages that have been open, with the current one last, and what she's done so far.
pub data Walk { pages: List<Int>, waits: Int = 0, presses: Int = 0, last: Place = Place {} }

// Where a cell is. Places compare in the order of the file.
pub data Place { page: Int = 0, row: Int = 0, column: Int = 0 }

pub Place is Ordered

pub fn place_of(board: Board, choice: Choice) -> Place {
  button = board.pages[choice.page].buttons[choice.button]
  Place { page: choice.page, row: button.row, column: button.column }
}

pub fn Walk.page(self) -> Int { @pages[@pages.size - 1] }

pub fn Sample.thousandths(self, walk: Walk) -> Int {
  500 * (walk.waits * @wait + walk.presses * @press)
}

// Steps the highlight over the open page, and returns each cell with the walk that selects it.
pub fn Sample.selections(self, walk: Walk) -> List<(Cell, Walk)> {
  var found = List<(Cell, Walk)>(), on_row = copy walk
  for row, cells in @pages[walk.page()] {
    var on_cell = Walk { ..on_row, presses: on_row.presses + 1 }
    for column, cell in cells {
      last = Place { page: walk.page(), row, column }
      found.push((cell, Walk { ..on_cell, presses: on_cell.presses + 1, last }))
      on_cell.waits += 1
    }

    on_row.waits += 1
  }

  found
}

// Every walk from a page that opens no page twice.
pub fn Sample.walks_from(self, start: Int) -> List<Walk> {
  var walks: List<Walk> = [Walk { pages: [start] }], next = 0
  while next < walks.size {
    for (cell, walk) in @selections(walks[next]) {
      if cell.opens is some(target) and not walk.pages.has(target) {
        walks.push(Walk { ..walk, pages: walk.pages + [Int(target)] })
      }
    }

    next += 1
  }

  walks
}

pub fn Sample.best(self, walks: [Walk]) -> Walk? {
  try walks.min_by(walk => (@thousandths(walk), walk.presses, walk.waits, walk.last))
}

pub fn Sample.best_walk_to(self, page: Int) -> Walk? {
  @best(@walks_from(0).filter(walk => walk.page() == page))
}

pub fn Sample.best_walk_saying(self, phrase: Phrase) -> Walk? {
  selections = @walks_from(0).flat_map(walk => @selections(walk))
  @best(selections.filter(((cell, _)) => cell.says == phrase).map(pair => pair.1))
}

pub fn Sample.first_place_of(self, phrase: Phrase) -> Place? {
  for page in 0..@pages.size {
    for (cell, walk) in @selections(Walk { pages: [page] }) {
      if cell.says == phrase { return walk.last }
    }
  }

  none
}

pub fn Sample.first_page_with(self, phrase: Phrase) -> Int? { @first_place_of(phrase)?.page }

pub fn Sample.has_no_way_back(self, page: Int) -> Bool {
  @best_walk_to(page) is not none and not @walks_from(page).any(walk => walk.page() == 0)
}

// Her limit in thousandths, or else the least effort that half of the phrases come within.
pub fn Sample.limit(self) -> Int? {
  if @buried_above is some(halves) { return 500 * halves }
  efforts = Phrase.all.filter_map(phrase => @thousandths(try @best_walk_saying(phrase)))
  efforts.filter(effort => 2 * efforts.count(other => other <= effort) >= efforts.size).min()
}

pub fn Sample.is_buried(self, walk: Walk) -> Bool {
  @limit() is some(limit) and @thousandths(walk) > limit
}

// The walk ends by choosing the link, and its extra effort is in thousandths.
pub data LongWay { walk: Walk, to: Int, extra: Int, extra_presses: Int }

// The detours, in the order that NOTES.md gives.
pub fn Sample.long_ways(self) -> List<LongWay> {
  var found = List<LongWay>()
  for page in 0..@pages.size {
    here = @best_walk_to(page) else continue
    for (cell, walk) in @selections(here) {
      to = cell.opens else continue
      best = @best_walk_to(to) else panic("this walk gets there")
      extra = @thousandths(walk) - @thousandths(best)
      if extra > 0 and not @trail_to(page).has(to) {
        found.push(LongWay { walk, to, extra, extra_presses: walk.presses - best.presses })
      }
    }
  }

  found.sorted_by(way => (way.extra_presses.sign(), -way.extra))
}

// The pages from home to this one, each of which hangs from the one before.
pub fn Sample.trail_to(self, page: Int) -> List<Int> {
  if page == 0 { return [0] }
  walk = @best_walk_to(page) else panic("the page can be reached")
  @trail_to(walk.last.page) + [page]
}

pub fn Sample.worst_off_first(self) -> List<Phrase> {
  Set.of(@favorites).keys().sorted_by(phrase => {
    walk = @best_walk_saying(phrase)
    (
      @first_page_with(phrase) is not none,
      walk is not none,
      walk.map(best => -@thousandths(best)) else 0,
    )
  })
}

// How the panel and the report word things.
pub fn shown(thousandths: Int) -> F64 { F64(thousandths) / 1000 }

pub fn Sample.trail_text(self, walk: Walk) -> Text {
  @trail_to(walk.last.page).map(page => "P{page}").join(" > ")
}

pub fn Walk.counts(self) -> Text { "{@waits.with_noun("wait", "waits")}, {@presses} presses" }

pub fn Place.position(self) -> Text { "row {@row + 1}, button {@column + 1}" }

pub fn LongWay.opens(self) -> Str {
  match @extra_presses {
    ..0 => "fewer pages"
    0 => "as many pages"
    else => "more pages"
  }
}
