// All of this is for old games. They allowed names that names.stet refuses now, and told apart some
// that now count as the same. Such a game still opens, and those names give way. A game that has
// only ever had today's rules comes through unchanged.
import unicode
import ./deed { Deed }
import ./names

// No game has ever allowed a name that fails this, so a file that has one is refused.
pub fn could_have_been_typed(own_name: Text?) -> Bool {
  name = own_name else return true
  name == names.tidied(name) and 1 <= unicode.grapheme_count(name) <= names.most_characters
}

// A name that's refused now gives way to the one that its polder was first given, or if that's in
// use, to the first that's free from `next_place` on the usual list.
pub fn repaired(take deeds: List<Deed>, next_place: Size) -> List<Deed> {
  claim result.size == (old deeds).size

  var in_use = deeds.filter(has_plain_name).map(deed => deed.name_key()), refused = List<Size>()
  for k, deed in deeds {
    if has_plain_name(deed) { continue }
    if names.fault_in(deed.name()) is none and not in_use.has(deed.name_key()) {
      in_use.push(deed.name_key())
    } else {
      refused.push(k)
    }
  }

  for k in refused {
    edit deed = deeds[k]
    deed.own_name = none
    if in_use.has(deed.name_key()) { deed.place_on_list = names.first_free(next_place, in_use) }
    in_use.push(deed.name_key())
  }

  deeds
}

// Such a name never gives way to one that differs from it only in what doesn't show.
fn has_plain_name(deed: Deed) -> Bool {
  name = deed.own_name else return true
  name == names.shown(name) and names.fault_in(name) is none
}
