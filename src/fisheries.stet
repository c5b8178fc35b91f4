// What the two files say between them: every string, the log, and what's in the water now.
import unicode
import ./input { Register }
import ./logbook { Entry, StringId, is_current_set, is_down_since }
import ./seabed { Laid, PotString }

pub type Fishery {
  pub readonly register: Register,
  pub readonly log: List<Entry>,
  pub readonly water: List<Laid>,
}
  claim every entry in @log { @has(entry.string) }

  // The water has some of the file's strings, once each, with their own ids.
  claim @water.all_distinct(laid => laid.id)
  claim every laid in @water {
    @has(laid.id) and @register.strings[laid.id.value] == laid.string
  }

  // They're the ones that the log has set, and not touched since.
  claim every laid in @water { is_down_since(@log, laid.id, laid.set_at) }
  claim every entry in @log {
    if is_current_set(@log, entry) {
      any laid in @water { laid.id == entry.string }
    }
  }

pub fn Fishery.new(take register: Register, take log: List<Entry>) -> Fishery {
  proved require every entry in log { entry.string.value < register.strings.size }

  water = seabed.in_water(register.strings, log)
  Fishery { register, log, water }
}

pub spec fn Fishery.has(self, id: StringId) -> Bool { id.value < @register.strings.size }

pub fn Fishery.string(self, id: StringId) -> read PotString {
  proved require @has(id)

  @register.strings[id.value]
}

// Returns when each string of the file was set, or none for one that's ashore.
pub fn Fishery.set_times(self) -> List<Moment?> {
  claim result.size == @register.strings.size
  claim every row, since in result { is_down_since(@log, StringId(row), since) }

  var times = List<Moment?>.filled(@register.strings.size, none)
  for laid in @water { times[laid.id.value] = laid.set_at }
  times
}

// Why a command can't be carried out as it was typed.
pub data Refusal { message: Text }

pub spec fn is_named(laid: Laid, name: Str) -> Bool {
  unicode.name_key(laid.string.name) == unicode.name_key(name)
}

pub spec fn is_among(water: [Laid], string: Size, names: [Text]) -> Bool {
  string < water.size and any name in names { is_named(water[string], name) }
}

// Returns the position in the water of the string with this name.
pub fn Fishery.find_in_water(self, name: Str) -> Size {
  // The order is for the string that was asked for, and is refused only if that isn't in the water.
  claim succeeds == any laid in @water { is_named(laid, name) }
  claim if succeeds { result < @water.size and is_named(@water[result], name) }

  id = @register.find(name) else fail Refusal { message: "\"{name}\" isn't in the file of strings" }
  @water.find_where(laid => laid.id == id)
    else fail Refusal { message: "the log says that \"{@string(id).name}\" isn't in the water" }
}
