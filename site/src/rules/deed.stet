// A polder's deed, and where its name comes from. The clerk gives each new deed the next free name
// on the usual list in names.stet, and it has that one until the player gives it another.
import unicode
import ./grid { Cell }
import ./names
import ./survey { Survey }

// What a polder keeps when its dikes are changed. Age and salt are each acre's own.
pub data Deed {
  // It tells deeds apart, and gives the order in which they were made.
  number: Size,
  year: Int,
  survey: Survey,
  // The last year that the sea got in, which is only for a storm's news.
  flooded_in: Int? = none,
  // The player's name for it.
  own_name: Text? = none,
  // The clerk's name for it, as a place on the usual list. Only an old game's deed has none.
  place_on_list: Size? = none,
}

pub fn Deed.name(self) -> Text { @own_name else @listed_name() }

// In a game from before polders could be named, no name was ever passed over, so a deed's number
// was its place on the list.
fn Deed.listed_name(self) -> Text { names.polder_name(@place_on_list else @number) }

pub fn Deed.name_key(self) -> Text {
  claim result == unicode.name_key(names.shown(@name()))
  claim never panics
  claim terminates

  names.key(@name())
}

// Makes out the deeds. `next_place` is how far he has got on the usual list. It only goes forward,
// so a name that has been given or passed over isn't offered again.
pub type Clerk { pub readonly deed_count: Size, pub readonly next_place: Size }
  claim @deed_count <= @next_place

pub fn Clerk.new() -> Clerk { Clerk { deed_count: 0, next_place: 0 } }

// It takes the next name on the usual list whose key isn't in use.
pub fn Clerk.new_deed(
  edit self,
  cells: [Cell],
  year: Int,
  flooded_in: Int?,
  in_use: [Text],
) -> Deed {
  claim not in_use.has(result.name_key())

  place = names.first_free(@next_place, in_use)
  deed = Deed { number: @deed_count, year, survey: Survey(cells), flooded_in, place_on_list: place }
  (@deed_count, @next_place) = (@deed_count + 1, place + 1)
  deed
}

// A snapshot holds how many names have been passed over, in place of `next_place`.
pub fn Clerk.passed_count(self) -> Size { @next_place - @deed_count }

pub fn Clerk.restored(deed_count: Size, passed_count: Size) -> Clerk {
  Clerk { deed_count, next_place: deed_count + passed_count }
}
