// Reads the text that describes a board. README.md has the format.
import unicode
import ./board { Board, Button, Grid, GridSide, Page, Preferences, Uses }
import ./effort { Effort, Weight }
import ./mistakes { Mistake, Problem, Subject }
import ./spelling { single_spaced, without_strays }
import ./wording

pub data BoardFile { board: Board, preferences: Preferences }

// A button may open a page that's further down the file, so links are looked up at the end.
type Link { line: Int, page: Size, button: Size, target: Text }

// The grid may be further down too, so where each row's last button is has to be kept.
type RowEnd { line: Int, row: Size, column: Size }

type Reader {
  pages: List<Page> = [],
  page_numbers: Map<Text, Size> = Map(),
  links: List<Link> = [],
  row_ends: List<RowEnd> = [],
  next_row: Size = 0,
  preferences: Preferences = Preferences {},
  favorite_keys: Set<Text> = Set(),
  settings_given: Set<Text> = Set(),
}

// Only one mistake is reported. Reading stops at a line that can't be read, so a grid below that
// isn't applied, and no link is looked up. A button outside the grid wins over another mistake only
// if it's on an earlier line.
pub fn parse(text: Str) -> BoardFile {
  var reader = Reader {}
  stopped_by = reader.read_lines(text) else reader.link_pages()
  if earlier(stopped_by, reader.first_outside_grid()) is some(mistake) { fail mistake }

  Reader { pages, preferences, .. } = take reader
  BoardFile { board: Board { pages }, preferences }
}

// A tie goes to the first.
fn earlier(first: Mistake?, second: Mistake?) -> Mistake? {
  one = first else return second
  other = second else return first
  if other.line < one.line { other } else { one }
}

// Returns the mistake that stopped it, if any.
fn Reader.read_lines(edit self, text: Str) -> Mistake? {
  for index, line in text.trim_prefix("\u{feff}").lines() {
    @read_line(line, index + 1) catch problem { return Mistake { line: index + 1, problem } }
  }

  if @pages.is_empty() { Mistake { line: 1, problem: :no_pages } } else { none }
}

// Tells each button which page it opens. Returns the mistake that stopped it, if any.
fn Reader.link_pages(edit self) -> Mistake? {
  for link in @links {
    target = @page_numbers.get(spelling.key(link.target))
      else return Mistake { line: link.line, problem: :unknown_page(link.target) }
    @pages[link.page].buttons[link.button].opens = target
  }

  none
}

fn Reader.first_outside_grid(self) -> Mistake? {
  grid = try @preferences.grid
  end = try @row_ends.first_where(each => not grid.has(each.row, each.column))
  Mistake { line: end.line, problem: :outside_grid(wording.position(end.row, end.column)) }
}

fn Reader.read_line(edit self, raw_line: Str, line_number: Int) {
  if raw_line.chars.any(is_forbidden) { fail Problem.control_character }

  // An editor may show these as the end of a line or as a space, and the counts depend on which.
  if raw_line.contains("\u{2028}") or raw_line.contains("\u{2029}") { fail Problem.soft_line_break }

  cleaned = without_strays(raw_line)
  line = unicode.trim(cleaned)
  if line.is_empty() or line.starts_with("#") { return }
  if line.strip_prefix("|") is some(row) { return @add_row(row, line_number) }

  spaced = single_spaced(line)
  (name, some(value)) = spaced.cut(':') else fail Problem.unknown_line
  setting = Setting.all.first_where(setting => setting.label == name.trim().lower_ascii())
    else fail Problem.unknown_line
  @set(setting, value.trim())
}

// These would upset a terminal, or can't be written in an SVG.
fn is_forbidden(c: Char) -> Bool {
  (unicode.category(c) == :control and c != '\t') or c is '\u{fffe}' | '\u{ffff}'
}

table Setting  | label: Str     | may_repeat: Bool {
  title        | "title"        | false
  wait         | "wait"         | false
  press        | "press"        | false
  buried_above | "buried above" | false
  grid         | "grid"         | false
  favorite     | "favorite"     | true
  spare        | "spare"        | true
  page         | "page"         | true
}

fn Reader.set(edit self, setting: Setting, value: Str) {
  if value.is_empty() { fail Problem.no_value(setting.label) }
  if not setting.may_repeat and not @settings_given.add(setting.label) {
    fail Problem.set_twice(setting.label)
  }

  match setting {
    :title => @preferences.title = value
    :wait => @preferences.weights.wait = parse_weight(value) else fail Problem.bad_weight
    :press => @preferences.weights.press = parse_weight(value) else fail Problem.bad_weight
    :buried_above => @preferences.buried_above = parse_limit(value) else fail Problem.bad_limit
    :grid => @preferences.grid = parse_grid(value) else fail Problem.bad_grid
    :favorite => @add_favorite(parse_entry(:favorite, value, if_split: :bad_favorite))
    :spare => @add_spare(parse_entry(:spare, value, if_split: :bad_spare).name)
    :page => @add_page(parse_entry(:page_name, value, if_split: :bad_page_name).name)
  }
}

fn parse_weight(text: Str) -> Weight? { Weight.of(try Effort.read(text)) }

fn parse_limit(text: Str) -> Effort? {
  limit = try Effort.read(text)
  if limit >= 0 { limit } else { none }
}

fn parse_grid(text: Str) -> Grid? {
  lower = text.lower_ascii()
  (rows, some(columns)) = lower.cut_text(" by ") else return none
  Grid {
    rows: try GridSide.of(try rows.parse_digits(10)),
    columns: try GridSide.of(try columns.parse_digits(10)),
  }
}

// Each of these may or may not be meant as a link. The last two have an en dash and an em dash.
const false_arrows: List<Text> = ["→", "-->", "–>", "—>"]

fn refuse_false_arrows(subject: Subject, text: Str) {
  for mark in false_arrows {
    if text.contains(mark) { fail Problem.false_arrow(subject, mark) }
  }
}

// A phrase or a page's name, as a setting gives it. Only a favorite may have uses after it.
type Entry { name: Str, uses: Str? }

// A row is split at | and ->, so no button could say a phrase with those, or open such a page.
fn parse_entry(subject: Subject, value: Str, if_split: Problem) -> Entry {
  refuse_false_arrows(subject, value)
  (name, uses) = if subject == :favorite { value.cut_last('|') } else { (value, none) }
  if name.contains("|") or name.contains("->") { fail if_split }
  Entry { name: name.trim(), uses }
}

fn Reader.add_favorite(edit self, entry: Entry) {
  phrase = entry.name
  if entry.uses is some(text) { @set_uses(phrase, parse_uses(text.trim())) }
  key = spelling.key(phrase)
  if @preferences.spare_keys.has(key) { fail Problem.spare_and_favorite(phrase) }

  @favorite_keys.add(key)
  @preferences.favorites.push(phrase)
}

fn parse_uses(text: Str) -> Uses {
  lower = text.lower_ascii()
  digits = lower.strip_suffix(" a day") else fail Problem.bad_favorite
  number = digits.parse_digits(10) else fail Problem.bad_uses
  Uses.of(number) else fail Problem.bad_uses
}

fn Reader.set_uses(edit self, phrase: Str, uses: Uses) {
  if phrase.is_empty() { fail Problem.uses_without_phrase }
  first = @preferences.given_uses.get_or_insert(spelling.key(phrase), uses)
  if first != uses { fail Problem.different_uses(first) }
}

fn Reader.add_spare(edit self, phrase: Str) {
  key = spelling.key(phrase)
  if @favorite_keys.has(key) { fail Problem.spare_and_favorite(phrase) }

  @preferences.spare_keys.add(key)
}

fn Reader.add_page(edit self, name: Str) {
  key = spelling.key(name)
  if @page_numbers.has(key) { fail Problem.page_twice(name) }

  @page_numbers[key] = @pages.size
  @pages.push(Page { name })
  @next_row = 0
}

// Markdown puts such a line, as in |---|:-:|--:|, under a table's heading.
fn is_table_rule(row: Str) -> Bool {
  row.contains("--") and row.chars.all(c => c is '|' | '-' | ':' or c.is_space())
}

// A spreadsheet puts tabs between its cells, so this may or may not be meant as several buttons.
fn has_tab_inside(cell: Str) -> Bool { unicode.trim(cell).contains("\t") }

// An empty cell has no button, but the highlight still stops on it, so it keeps its column.
fn Reader.add_row(edit self, row: Str, line: Int) {
  refuse_false_arrows(:row, row)
  if @pages.is_empty() { fail Problem.row_before_page }
  if is_table_rule(row) { fail Problem.table_rule }
  cells = row.split('|').list()
  if cells.any(has_tab_inside) { fail Problem.tab_inside_cell }

  page = @pages.size - 1
  edit buttons = @pages[page].buttons

  for column, cell in cells {
    if cell.is_blank() { continue }
    (phrase, target) = cell.cut_text("->")
    if target is some(name) {
      if name.is_blank() { fail Problem.no_page_after_arrow }
      @links.push(Link { line, page, button: buttons.size, target: single_spaced(name) })
    }

    says: Text? = if phrase.is_blank() { none } else { single_spaced(phrase) }
    buttons.push(Button { row: @next_row, column, says })
  }

  if buttons.last() is some(last) and last.row == @next_row {
    @row_ends.push(RowEnd { line, row: last.row, column: last.column })
  }

  @next_row += 1
}
