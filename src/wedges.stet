// Shares out the angles around home. Each page that home opens gets a wedge for its whole branch,
// and every marker gets a spoke of its own there, so the tree's lines never cross.
import ./board { home }
import ./suggestions { Suggestion }
import ./survey { Survey }

// Angles are in degrees, clockwise from the top.
pub data Wedge { from: F64, to: F64, page: Size }
pub data Spoke { angle: F64, wedge: Size }

// The lists of spokes line up with the pages, favorites and suggestions. Home has no spoke, and nor
// does anything that has no route. The phrases on home share a wedge whose page is home.
pub data Wedges {
  wedges: List<Wedge>,
  pages: List<Spoke?>,
  favorites: List<Spoke?>,
  suggestions: List<Spoke?>,
}

// The circle is cut into equal slots. A wedge has half a slot to spare on each side.
pub fn share_out(survey: Survey, suggestions: [Suggestion] = []) -> Wedges {
  phrases_on = phrases_by_page(survey, suggestions)
  widths = branch_widths(survey, phrases_on)
  var wedge_pages = copy survey.tree.children[home]
  if not phrases_on[home].is_empty() { wedge_pages.push(home) }
  home_width = phrases_on[home].sum(member => member.width(widths))
  width_of = wedge_pages.map(page => if page == home { home_width } else { widths[page] })

  // The rings' numbers go in a gap at the top.
  used = width_of.sum() + wedge_pages.size
  gap = F64(used) / 30
  slot = if used == 0 { 0.0 } else { 360 / (F64(used) + gap) }

  var shared = Wedges {
    wedges: [],
    pages: List.filled(widths.size, none),
    favorites: List.filled(survey.favorites.size, none),
    suggestions: List.filled(suggestions.size, none),
  }

  var branches = List<Branch>(), from = slot * gap / 2
  for wedge, page in wedge_pages {
    to = from + slot * F64(width_of[wedge] + 1)
    shared.wedges.push(Wedge { from, to, page })
    branches.push(Branch { page, wedge, from: from + slot / 2 })
    from = to
  }

  while branches.pop() is some(branch) {
    var next = branch.from
    for member in members(survey, phrases_on[branch.page], widths, branch.page) {
      room = slot * F64(member.width(widths))
      spoke = Spoke { angle: next + room / 2, wedge: branch.wedge }
      match member {
        :itself => shared.pages[branch.page] = spoke
        :favorite(index) => shared.favorites[index] = spoke
        :suggestion(index) => shared.suggestions[index] = spoke
        :child(page) => branches.push(Branch { page, wedge: branch.wedge, from: next })
      }

      next += room
    }
  }

  shared
}

type Branch { page: Size, wedge: Size, from: F64 }
type Member = itself | favorite(Size) | suggestion(Size) | child(Size)

// Suggestions have long labels, and gather near the center, where a slot is narrow.
pub const slots_per_suggestion = 2

fn Member.width(self, widths: [Size]) -> Size {
  match self {
    :itself | :favorite(_) => 1
    :suggestion(_) => slots_per_suggestion
    :child(page) => widths[page]
  }
}

// Returns what shares a page's slots, in clockwise order, with the page as near the middle as it
// can be.
fn members(survey: Survey, phrases: [Member], widths: [Size], page: Size) -> List<Member> {
  var all = copy phrases
  if page == home { return all }
  all.append(survey.tree.children[page].map(child => Member.child(child)))

  var before = 0, position = 0
  while position < all.size and 2 * before + all[position].width(widths) < widths[page] - 1 {
    before += all[position].width(widths)
    position += 1
  }

  all.insert(position, :itself)
  all
}

fn phrases_by_page(survey: Survey, suggestions: [Suggestion]) -> List<List<Member>> {
  var phrases_on = List<List<Member>>.filled(survey.board.pages.size, [])
  for index, favorite in survey.favorites {
    if favorite.standing is :found(found) { phrases_on[found.button.page].push(:favorite(index)) }
  }

  for index, suggestion in suggestions {
    if suggestion.offer is some(offer) { phrases_on[offer.cell.page].push(:suggestion(index)) }
  }

  phrases_on
}

// Returns how many slots each page's branch needs.
fn branch_widths(survey: Survey, phrases_on: [List<Member>]) -> List<Size> {
  var widths = List<Size>.filled(survey.board.pages.size, 0)
  for page in reverse survey.tree.order {
    below = survey.tree.children[page].sum(child => widths[child])
    widths[page] = 1 + phrases_on[page].sum(member => member.width(widths)) + below
  }

  widths
}
