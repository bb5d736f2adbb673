// What can be wrong with a board's file, and what she's told about it.
import ./board { Uses }

pub data Mistake { line: Int, problem: Problem }

pub type Problem =
  | control_character
  | soft_line_break
  | unknown_line
  | no_value(Text)
  | set_twice(Text)
  | bad_weight
  | bad_limit
  | bad_grid
  | outside_grid(Text)
  | bad_favorite
  | bad_uses
  | uses_without_phrase
  | different_uses(Uses)
  | bad_spare
  | spare_and_favorite(Text)
  | bad_page_name
  | page_twice(Text)
  | row_before_page
  | table_rule
  | tab_inside_cell
  | no_page_after_arrow
  | false_arrow(Subject, Text)
  | unknown_page(Text)
  | no_pages

// The parts of a file in which an arrow might be meant as a link.
pub table Subject | noun: Str {
  row             | "a row"
  page_name       | "a page's name"
  favorite        | "a favorite"
  spare           | "a spare phrase"
}

pub fn Problem.message(self) -> Text {
  match self {
    :control_character => "this line has a control character in it"
    :soft_line_break => "this line has a soft line break in it. Replace that with an ordinary one"
    :unknown_line => "expected a row that starts with |, or one of title:, wait:, press:, "
      + "buried above:, grid:, favorite:, spare: and page:"
    :no_value(name) => "there's nothing after \"{name}:\""
    :set_twice(name) => "\"{name}:\" was already given"
    :bad_weight => "a weight is a number from 0 to 1000000, with at most 3 decimal places"
    :bad_limit => "expected an effort of 0 or more, with at most 3 decimal places"
    :bad_grid => "a grid is written as in \"grid: 5 by 6\", with whole numbers from 1 to 100"
    :outside_grid(position) => "{position} is outside the grid"
    :bad_favorite => "a favorite is just what one button says, so it can't have | or -> in it. "
      + "Its uses may follow it, as in \"Yes | 6 a day\""
    :bad_uses => "a favorite's uses are a whole number from 0 to 1000, as in \"Yes | 6 a day\""
    :uses_without_phrase => "expected a phrase before |"
    :different_uses(earlier) => "this favorite was already given as {earlier} a day"
    :bad_spare => "a spare phrase is just what one button says, so it can't have | or -> in it"
    :spare_and_favorite(phrase) => "\"{phrase}\" can't be both spare and a favorite"
    :bad_page_name => "a page's name can't have | or -> in it"
    :page_twice(name) => "there's already a page called \"{name}\""
    :row_before_page => "a row needs a \"page:\" line above it"
    :table_rule => "this looks like the line under a table's heading. Remove it, "
      + "or write just | for an empty row"
    :tab_inside_cell =>
      "a cell can't have a tab inside it. Write | between buttons, or a space between words"
    :no_page_after_arrow => "expected a page's name after ->"
    :false_arrow(subject, mark) => "{subject.noun} can't have {mark} in it"
      + (if subject == :row { ". A link is written ->" } else { "" })
    :unknown_page(name) => "there's no page called \"{name}\""
    :no_pages => "the board has no pages. Start one with a line such as \"page: Home\""
  }
}
