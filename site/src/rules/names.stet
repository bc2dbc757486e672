// Names for the land that's won.

const given: List<Text> = [
  "Oldland", "Samphire", "St Anna", "Curlew", "Good Hope", "Widow's", "Lapwing", "Patience",
  "Abbot's", "Godwit", "Concord", "Eel Catcher's", "Thrift", "St Jacob", "Redshank", "Long Labour",
  "Sea Aster", "Miller's", "Avocet", "Providence", "Cockle", "Three Sisters", "Plover",
  "Last Penny", "Heron", "St Brigid", "Ferryman's", "Endeavour", "Teal", "Bishop's", "Glasswort",
  "Fair Weather", "Dunlin", "Shepherd's", "St Olave", "Hard Bargain", "Brent", "Harmony",
  "Whimbrel", "World's End",
]

// The names go round in order, and are numbered from their second turn.
pub fn polder_name(number: Size) -> Text {
  (name, turn) = (given[number % given.size], number / given.size + 1)
  if turn == 1 { "{name} Polder" } else { "{name} Polder {turn}" }
}

expect polder_name(1) == "Samphire Polder" and polder_name(41) == "Samphire Polder 2"
