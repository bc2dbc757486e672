// Names for the land that's won.
import unicode

pub const most_characters = 24
pub const most_code_points = 240

// Why a polder can't have a name. `taken` has it as the other polder spells it.
pub type Refusal =
  | empty
  | control_character
  | direction_override
  | too_long(characters: Int)
  | too_many_code_points(count: Int)
  | taken(name: Text, is_drowned: Bool)

const given: List<Text> = [
  "Oldland", "Samphire", "St Anna", "Curlew", "Good Hope", "Widow's", "Lapwing", "Patience",
  "Abbot's", "Godwit", "Concord", "Eel Catcher's", "Thrift", "St Jacob", "Redshank", "Long Labour",
  "Sea Aster", "Miller's", "Avocet", "Providence", "Cockle", "Three Sisters", "Plover",
  "Last Penny", "Heron", "St Brigid", "Ferryman's", "Endeavour", "Teal", "Bishop's", "Glasswort",
  "Fair Weather", "Dunlin", "Shepherd's", "St Olave", "Hard Bargain", "Brent", "Harmony",
  "Whimbrel", "World's End",
]

// The names go round in order, and are numbered from their second turn.
pub fn polder_name(number: Size) -> Text {
  (name, turn) = (given[number % given.size], number / given.size + 1)
  if turn == 1 { "{name} Polder" } else { "{name} Polder {turn}" }
}

// The first place on the usual list, from this one on, whose name doesn't have one of these keys.
pub fn first_free(from: Size, in_use: [Text]) -> Size {
  claim result >= from and not in_use.has(key(polder_name(result)))

  var place = from
  while in_use.has(key(polder_name(place))) {
    decreases (1 << 56) - place

    place += 1
  }

  place
}

// Two names count as the same if they have one key.
pub fn key(name: Str) -> Text { unicode.name_key(shown(name)) }

// What was typed, with no spaces at its ends and only one between words. A byte order mark has no
// width, so it mustn't become a space.
pub fn tidied(typed: Str) -> Text { unicode.words(typed.replace("\u{feff}", "")).join(" ") }

// What a reader sees of a name.
pub fn shown(name: Str) -> Text {
  var seen = ""
  for letter in name.chars {
    if not is_unseen(letter) { seen.push_char(letter) }
  }

  tidied(seen)
}

// Unicode's list leaves out the blank of Braille, and the marks that stand for notes or objects.
fn is_unseen(letter: Char) -> Bool {
  unicode.is_default_ignorable(letter) or letter is '\u{2800}' | '\u{fff9}'..='\u{fffc}'
}

// A letter and its accent are one character, even if they were typed as two.
pub fn fault_in(name: Str) -> Refusal? {
  if shown(name).is_empty() { return :empty }
  for letter in name.chars.list() {
    if unicode.category(letter) == :control { return :control_character }
    if letter is '\u{202a}'..='\u{202e}' | '\u{2066}'..='\u{2069}' { return :direction_override }
  }

  (characters, code_points) = (unicode.grapheme_count(name), name.char_count())
  if characters > most_characters { return :too_long(characters) }
  if code_points > most_code_points { :too_many_code_points(code_points) } else { none }
}

expect polder_name(1) == "Samphire Polder" and polder_name(41) == "Samphire Polder 2"
expect tidied(" \u{a0}Sara's \t Fen\u{3000}") == "Sara's Fen"
expect key("MARIE\u{308}NWAARD") == key("Mariënwaard") and key("Marienwaard") != key("Mariënwaard")
expect fault_in("x") is none and fault_in("e\u{308}".repeat(24)) is none
