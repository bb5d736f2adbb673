// Finds the cheapest button for each phrase, and what that means for her favorites.
part proofs/phrases

import ./board { Board }
import ./effort { Effort, Weights }
import ./routes { Choice, Route }
import ./spelling

// The route ends by choosing the button. It's none if she can't get to the button's page.
pub data Phrase { text: Text, button: Choice, route: Route? }

// The keys are those of `spelling.key`.
pub type Phrases = Map<Text, Phrase>

pub fn cheapest_phrases(board: Board, weights: Weights, page_routes: [Route?]) -> Phrases {
  proved require routes.are_real(board, weights, page_routes)
  claim are_cheapest(board, weights, page_routes, result)

  var phrases = Map<Text, Phrase>()
  for number, page in board.pages {
    invariant are_on_board(board, weights, page_routes, phrases)
    invariant every done: Choice {
      if done.page < number { is_counted(board, weights, page_routes, phrases, done) }
    }

    for index, button in page.buttons {
      invariant are_on_board(board, weights, page_routes, phrases)
      invariant every done: Choice {
        if done.page < number or (done.page == number and done.button < index) {
          is_counted(board, weights, page_routes, phrases, done)
        }
      }

      text = button.says else continue
      choice = Choice { page: number, button: index }
      route = page_routes[number].map(to_page => to_page.then(board, weights, choice))
      keep_cheaper(edit phrases, Phrase { text, button: choice, route })
    }
  }

  phrases
}

fn keep_cheaper(edit phrases: Phrases, take phrase: Phrase) {
  claim key_of(phrase.text) is some(key)
    and phrases.get(key) is some(kept)
    and is_as_cheap(kept, phrase)
  claim every key, known in old phrases {
    phrases.get(key) is some(kept) and is_as_cheap(kept, known)
  }

  claim every key, kept in phrases {
    (old phrases).get(key) == kept or (kept == phrase and key_of(phrase.text) == key)
  }

  key = spelling.key(phrase.text)
  if phrases.get(key) is some(known) and not phrase.is_better_than(known) { return }
  phrases[key] = phrase
}

fn Phrase.is_better_than(self, other: Phrase) -> Bool {
  route = @route else return false
  other_route = other.route else return true
  route.is_better_than(other_route)
}

// The effort of the middle one of the phrases that she can reach, or the cheaper of the middle two.
pub fn middle_effort(phrases: Phrases) -> Effort? {
  efforts = phrases.filter_map((_, phrase) => phrase.route?.effort).sorted()
  if efforts.is_empty() { none } else { efforts[(efforts.size - 1) / 2] }
}

pub data Favorite { text: Text, standing: Standing }

pub type Standing = missing | out_of_reach(Choice) | found(Found)

pub data Found { button: Choice, route: Route, is_buried: Bool }

pub fn Favorite.route(self) -> Route? {
  if @standing is :found(found) { found.route } else { none }
}

// How a favorite is judged, today or with its suggested button.
pub type Verdict = ok | buried | missing | out_of_reach | no_room

pub fn Favorite.verdict(self) -> Verdict {
  match @standing {
    :missing => :missing
    :out_of_reach(_) => :out_of_reach
    :found(found) => if found.is_buried { :buried } else { :ok }
  }
}

// Returns each favorite once, with the worst off first.
pub fn rate_favorites(wanted: [Text], phrases: Phrases, buried_above: Effort?) -> List<Favorite> {
  claim are_listed(wanted, result)
  claim are_distinct(result)
  claim every favorite in result { is_rated(phrases, buried_above, favorite) }

  var favorites = List<Favorite>(), seen = Set<Text>()
  for index, text in wanted {
    invariant are_listed(wanted[..index], favorites)
    invariant every favorite in favorites { is_rated(phrases, buried_above, favorite) }
    invariant are_distinct(favorites)
    invariant every favorite in favorites {
      key_of(favorite.text) is some(known) and seen.has(known)
    }

    invariant every known in seen {
      any favorite in favorites { key_of(favorite.text) == known }
    }

    key = spelling.key(text)
    if seen.add(key) {
      favorites.push(Favorite { text, standing: standing(phrases, key, buried_above) })
    }
  }

  favorites.sorted_by(favorite => favorite.standing.sort_key())
}

fn standing(phrases: Phrases, key: Str, buried_above: Effort?) -> Standing {
  phrase = phrases.get(key) else return :missing
  route = phrase.route else return :out_of_reach(phrase.button)
  :found(Found { button: phrase.button, route, is_buried: is_buried(route, buried_above) })
}

pub fn is_buried(route: Route, buried_above: Effort?) -> Bool {
  buried_above is some(limit) and route.effort > limit
}

table Standing.sort_key(self) -> (Int, Effort) {
  :missing         => (0, 0)
  :out_of_reach(_) => (1, 0)
  :found(found)    => (2, -found.route.effort)
}
