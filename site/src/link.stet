// A game as a link, which ends like ?valley=12&run=SMWM.
import url
import ./century { Climate }

const last_valley = 1_000_000
pub const most_centuries = 1000

pub type GameLink { pub readonly valley: Int, pub readonly climates: List<Climate> }
  claim 1 <= @valley <= last_valley and @climates.size <= most_centuries

// There's no link to a game that's beyond the limits.
pub fn link_to(valley: Int, climates: [Climate]) -> GameLink? {
  claim (result is not none) == (1 <= valley <= 1_000_000 and climates.size <= 1000)
  claim if result is some(link) { link.valley == valley and link.climates == climates }

  if not (1 <= valley <= last_valley) or climates.size > most_centuries { return none }
  GameLink { valley, climates }
}

table letter_of(climate: Climate) -> Ascii {
  :snowy => 'S'
  :mild  => 'M'
  :warm  => 'W'
}

table climate_of(letter: u8) -> Climate? {
  'S' or 's' => :snowy
  'M' or 'm' => :mild
  'W' or 'w' => :warm
  else       => none
}

// `page` is the page's plain address, with no query or fragment.
pub fn GameLink.address_on(self, page: Str) -> Text {
  var query = ""
  url.add_param(edit query, "valley", "{@valley}")
  if not @climates.is_empty() { url.add_param(edit query, "run", letters_of(@climates)) }
  "{page}?{query}"
}

fn letters_of(climates: [Climate]) -> Text {
  claim result.size == climates.size
  claim every i, climate in climates { climate_of(result[i]) == some(climate) }

  var letters = ""
  for climate in climates { letters.push(letter_of(climate)) }
  letters
}

// What an address asks the page to open. It's mangled if it has a link's parts but isn't one.
pub type Request = game(GameLink) | mangled | nothing

pub fn request_in(address: Str) -> Request {
  claim never panics
  claim terminates

  query = address.cut('#').0.cut('?').1 else ""
  (valley, run) = (url.find_param(query, "valley"), url.find_param(query, "run"))
  if valley is none and run is none { return :nothing }
  link = link_from(valley else "", run else "") else return :mangled
  :game(link)
}

fn link_from(digits: Str, letters: Str) -> GameLink? {
  link_to(try digits.parse_digits(10), try climates_in(letters))
}

fn climates_in(letters: Str) -> List<Climate>? {
  claim (result is not none) == every letter in letters.bytes { climate_of(letter) is not none }
  claim if result is some(climates) {
    climates.size == letters.size
      and every i, climate in climates { climate_of(letters[i]) == some(climate) }
  }

  var climates = List<Climate>()
  for letter in letters.bytes { climates.push(try climate_of(letter)) }
  climates
}

// A link opens the very game that it was made from, wherever the page is served.
pub proof fn links_read_back(link: GameLink, page: Str) {
  require not page.has('?') and not page.has('#')
  claim request_in(link.address_on(page)) == :game(link)
}
