// Names for the land that's won.
import unicode

pub const most_characters = 24

// Why a polder can't have a name. `taken` has it as the other polder spells it.
pub type Refusal = empty | too_long(characters: Int) | taken(name: Text, is_drowned: Bool)

const given: List<Text> = [
  "Oldland", "Samphire", "St Anna", "Curlew", "Good Hope", "Widow's", "Lapwing", "Patience",
  "Abbot's", "Godwit", "Concord", "Eel Catcher's", "Thrift", "St Jacob", "Redshank", "Long Labour",
  "Sea Aster", "Miller's", "Avocet", "Providence", "Cockle", "Three Sisters", "Plover",
  "Last Penny", "Heron", "St Brigid", "Ferryman's", "Endeavour", "Teal", "Bishop's", "Glasswort",
  "Fair Weather", "Dunlin", "Shepherd's", "St Olave", "Hard Bargain", "Brent", "Harmony",
  "Whimbrel", "World's End",
]

// The names go round in order, and are numbered from their second turn.
pub fn polder_name(number: Size) -> Text {
  (name, turn) = (given[number % given.size], number / given.size + 1)
  if turn == 1 { "{name} Polder" } else { "{name} Polder {turn}" }
}

// Two names count as the same if they have one key.
pub fn key(name: Str) -> Text { unicode.name_key(name) }

// What was typed, with no spaces at its ends and only one between words.
pub fn tidied(typed: Str) -> Text { unicode.words(typed).join(" ") }

// A letter and its accent are one character, even if they were typed as two.
pub fn fault_in(name: Str) -> Refusal? {
  characters = unicode.grapheme_count(name)
  if characters == 0 { return :empty }
  if characters > most_characters { :too_long(characters) } else { none }
}

expect polder_name(1) == "Samphire Polder" and polder_name(41) == "Samphire Polder 2"
expect tidied(" \u{a0}Sara's \t Fen\u{3000}") == "Sara's Fen"
expect key("MARIE\u{308}NWAARD") == key("Mariënwaard") and key("Marienwaard") != key("Mariënwaard")
expect fault_in("x") is none and fault_in("e\u{308}".repeat(24)) is none
