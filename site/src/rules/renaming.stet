// Giving a polder a name of the player's own.
part of register

// Gives the typed name to the standing polder whose deed has this number.
pub fn Register.rename(edit self, number: Size, typed: Str) {
  claim if fails {
    identical(self, old self)
  } else {
    @is_renamed_from(old self, number, names.tidied(typed))
  }

  // It's refused just if it's unfit, or is another polder's as far as it shows.
  claim if (old @polders).find_where(polder => polder.deed.number == number) is some(own) {
    succeeds
      == (is_fit(names.tidied(typed)) and every k, other in old @polders + old @drowned {
        k == own
          or unicode.name_key(names.shown(other.deed.name()))
            != unicode.name_key(names.shown(names.tidied(typed)))
      })
  }

  at = @polders.find_where(polder => polder.deed.number == number) else panic("no such polder")
  name = names.tidied(typed)
  if names.fault_in(name) is some(fault) { fail fault }

  key = names.key(name)
  for k, other in @polders {
    invariant every j in 0..k { j == at or @polders[j].deed.name_key() != key }

    if k != at and other.deed.name_key() == key {
      fail Refusal.taken(other.deed.name(), is_drowned: false)
    }
  }

  for other in @drowned {
    if other.deed.name_key() == key { fail Refusal.taken(other.deed.name(), is_drowned: true) }
  }

  prove every other in @drowned { other.deed.name_key() != key }
  @polders[at].deed.own_name = name
  prove @polders[at].deed.name_key() == key
}

// Something shows, it isn't too long, and it has no control character or direction override.
spec fn is_fit(name: Str) -> Bool {
  names.shown(name).size > 0
    and unicode.grapheme_count(name) <= 24
    and name.char_count() <= 240
    and every letter in name.chars.list() {
      unicode.category(letter) != :control
        and not (0x202a <= Int(letter) <= 0x202e or 0x2066 <= Int(letter) <= 0x2069)
    }
}

// Whether the polder with this number has this name now, and all else is as it was.
pub spec fn Register.is_renamed_from(self, before: Register, number: Size, name: Text) -> Bool {
  at = before.polders.find_where(polder => polder.deed.number == number) else return false
  @polders.size == before.polders.size
    and @polders[at].deed.name() == name
    and identical((@drowned, @history), (before.drowned, before.history))
    and @clerk == before.clerk
    and every k, was in before.polders {
      identical(@polders[k], if k == at { was.called(name) } else { was })
    }
}
