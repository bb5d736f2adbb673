// A speech board, and what its owner says about it.
import ./effort { Count, Effort, Weights }
import ./spelling

// A page is known by its position in the board's list, and home comes first.
pub const home = 0

// Rows and columns count from 0. A button may say a phrase, open a page, or do both.
pub data Button { row: Size, column: Size, says: Text? = none, opens: Size? = none }

pub data Page { name: Text, buttons: List<Button> = [] }

pub data Board { pages: List<Page> }
  where is_complete(pages) and pages.all(page => is_in_order(page.buttons))

pub type GridSide = Int where 1 <= it <= 100

// The room that every page has.
pub data Grid { rows: GridSide, columns: GridSide }

pub fn Grid.has(self, row: Size, column: Size) -> Bool { row < @rows and column < @columns }

// How many times a day she says a favorite.
pub type Uses = Int where 0 <= it <= 1000

pub data Preferences {
  title: Text = "Effort map",
  weights: Weights = Weights {},
  buried_above: Effort? = none,
  grid: Grid? = none,
  favorites: List<Text> = [],
  given_uses: Map<Text, Uses> = Map(),  // By each favorite's key.
  spare_keys: Set<Text> = Set(),        // Of the phrases that she would give up.
}

pub fn Preferences.uses_of(self, favorite: Str) -> Uses {
  @given_uses.get(spelling.key(favorite)) else 1
}

// Whether there's a home page, and every page that a button opens is there.
fn is_complete(pages: [Page]) -> Bool {
  pages.size > home and pages.all(page => page.buttons.all(button => {
    if button.opens is some(target) { target < pages.size } else { true }
  }))
}

// Buttons are listed as the highlight visits them, so no two share a cell.
fn is_in_order(buttons: [Button]) -> Bool {
  every at in 1..buttons.size { buttons[at - 1].is_before(buttons[at]) }
}

pub fn Button.is_before(self, other: Button) -> Bool { (@row, @column) < (other.row, other.column) }

pub const presses_per_choice = 2

// The highlight starts on the first row, and after a press, on that row's first button.
pub fn Button.count(self) -> Count { Count { waits: @row + @column, presses: presses_per_choice } }

expect Button { row: 0, column: 0 }.count() == Count { waits: 0, presses: 2 }
expect Button { row: 2, column: 3 }.count() == Count { waits: 5, presses: 2 }
