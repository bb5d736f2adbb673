// Shares out the angles around home. Each page that home opens gets a wedge for its whole branch,
// and every page and favorite gets a spoke of its own there, so the tree's lines never cross.
import ./board { home }
import ./survey { Survey }

// Angles are in degrees, clockwise from the top.
pub data Wedge { from: F64, to: F64, page: Size }
pub data Spoke { angle: F64, wedge: Size }

// The two lists of spokes line up with the survey's pages and favorites. Home has no spoke, and nor
// does anything that can't be reached. The favorites on home share a wedge whose page is home.
pub data Wedges { wedges: List<Wedge>, pages: List<Spoke?>, favorites: List<Spoke?> }

// The circle is cut into equal slots. A wedge has half a slot to spare on each side.
pub fn share_out(survey: Survey) -> Wedges {
  favorites_on = favorites_by_page(survey)
  widths = branch_widths(survey, favorites_on)
  var wedge_pages = copy survey.tree.children[home]
  if not favorites_on[home].is_empty() { wedge_pages.push(home) }
  width_of =
    wedge_pages.map(page => if page == home { favorites_on[home].size } else { widths[page] })

  // The rings' numbers go in a gap at the top.
  used = width_of.sum() + wedge_pages.size
  gap = F64(used) / 30
  slot = if used == 0 { 0.0 } else { 360 / (F64(used) + gap) }

  var shared = Wedges {
    wedges: [],
    pages: List.filled(widths.size, none),
    favorites: List.filled(survey.favorites.size, none),
  }

  var branches = List<Branch>(), from = slot * gap / 2
  for wedge, page in wedge_pages {
    to = from + slot * F64(width_of[wedge] + 1)
    shared.wedges.push(Wedge { from, to, page })
    branches.push(Branch { page, wedge, from: from + slot / 2 })
    from = to
  }

  while branches.pop() is some(branch) {
    var next = branch.from
    for member in members(survey, favorites_on[branch.page], widths, branch.page) {
      spoke = Spoke { angle: next + slot / 2, wedge: branch.wedge }
      match member {
        :itself => shared.pages[branch.page] = spoke
        :favorite(index) => shared.favorites[index] = spoke
        :child(page) => branches.push(Branch { page, wedge: branch.wedge, from: next })
      }

      next += slot * F64(member.width(widths))
    }
  }

  shared
}

type Branch { page: Size, wedge: Size, from: F64 }
type Member = itself | favorite(Size) | child(Size)

fn Member.width(self, widths: [Size]) -> Size {
  if self is :child(page) { widths[page] } else { 1 }
}

// Returns what shares a page's slots, in clockwise order, with the page as near the middle as it
// can be.
fn members(survey: Survey, favorites: [Size], widths: [Size], page: Size) -> List<Member> {
  var all = favorites.map(index => Member.favorite(index))
  if page == home { return all }
  all.append(survey.tree.children[page].map(child => Member.child(child)))

  var before = 0, position = 0
  while position < all.size and 2 * before + all[position].width(widths) < widths[page] - 1 {
    before += all[position].width(widths)
    position += 1
  }

  all.insert(position, :itself)
  all
}

fn favorites_by_page(survey: Survey) -> List<List<Size>> {
  var favorites_on = List<List<Size>>.filled(survey.board.pages.size, [])
  for index, favorite in survey.favorites {
    if favorite.standing is :found(found) { favorites_on[found.button.page].push(index) }
  }

  favorites_on
}

// Returns how many slots each page's branch needs.
fn branch_widths(survey: Survey, favorites_on: [List<Size>]) -> List<Size> {
  var widths = List<Size>.filled(survey.board.pages.size, 0)
  for page in reverse survey.tree.order {
    below = survey.tree.children[page].sum(child => widths[child])
    widths[page] = 1 + favorites_on[page].size + below
  }

  widths
}
