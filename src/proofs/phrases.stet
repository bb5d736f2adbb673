// The terms that the claims about phrases and favorites are written in. Of the code, they share
// only `spelling.key`, which says when two spellings are one phrase.
part of phrases

// This is none only for a text so long that making its key would run out of memory.
pub spec fn key_of(text: Str) -> Text? {
  opaque
  has_key = spelling.key(text) returns _
  if has_key { spelling.key(text) } else { none }
}

pub spec fn said_by(board: Board, choice: Choice) -> Text? {
  if not routes.is_button(board, choice) { return none }
  text = board.pages[choice.page].buttons[choice.button].says else return none
  key_of(text)
}

pub spec fn is_on_board(
  board: Board,
  weights: Weights,
  page_routes: [Route?],
  key: Text,
  phrase: Phrase,
) -> Bool {
  key_of(phrase.text) == key
    and said_by(board, phrase.button) == key
    and if phrase.route is some(route) {
      routes.ends_on(board, weights, page_routes, phrase.button, route)
    } else {
      true
    }
}

pub spec fn are_on_board(
  board: Board,
  weights: Weights,
  page_routes: [Route?],
  phrases: Phrases,
) -> Bool {
  every key, phrase in phrases { is_on_board(board, weights, page_routes, key, phrase) }
}

// What the button says is listed, for no more than it costs by that button.
pub spec fn is_counted(
  board: Board,
  weights: Weights,
  page_routes: [Route?],
  phrases: Phrases,
  button: Choice,
) -> Bool {
  key = said_by(board, button) else return true
  phrase = phrases.get(key) else return false
  if button.page >= page_routes.size { return false }
  before = page_routes[button.page] else return true
  phrase.route is some(route)
    and route.effort.units <= before.effort.units + routes.price(board, weights, button)
}

pub spec fn are_cheapest(
  board: Board,
  weights: Weights,
  page_routes: [Route?],
  phrases: Phrases,
) -> Bool {
  are_on_board(board, weights, page_routes, phrases)
    and every button: Choice { is_counted(board, weights, page_routes, phrases, button) }
}

spec fn is_as_cheap(phrase: Phrase, other: Phrase) -> Bool {
  other_route = other.route else return true
  phrase.route is some(route) and route.effort <= other_route.effort
}

// The favorite is rated by its phrase, and is buried just when that costs more than the limit.
pub spec fn is_rated(phrases: Phrases, buried_above: Effort?, favorite: Favorite) -> Bool {
  key = key_of(favorite.text) else return false
  phrase = phrases.get(key) else return favorite.standing is :missing
  match favorite.standing {
    :missing => false
    :out_of_reach(button) => button == phrase.button and phrase.route is none
    :found(found) => found.button == phrase.button
      and phrase.route == found.route
      and found.is_buried == (buried_above is some(limit) and found.route.effort > limit)
  }
}

// Each text that she gave is listed, in one spelling or another, and nothing else is.
pub spec fn are_listed(wanted: [Text], favorites: [Favorite]) -> Bool {
  (every favorite in favorites { wanted.has(favorite.text) }) and every text in wanted {
    any favorite in favorites { key_of(favorite.text) == key_of(text) }
  }
}

// No favorite is listed twice, even in different spellings.
pub spec fn are_distinct(favorites: [Favorite]) -> Bool {
  every later in 0..favorites.size {
    every earlier in 0..later {
      key_of(favorites[earlier].text) != key_of(favorites[later].text)
    }
  }
}
