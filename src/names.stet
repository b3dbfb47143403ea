// The names that people give to sites, rooms, surfaces, layers and trades.
import unicode

pub type Name = Text
  where not it.is_blank() and it.char_count() <= 100,
    "must have 1 to 100 characters, and not be blank"

// Names that differ only in case, or in spaces at either end, mean the same thing and have one key.
pub fn key(name: Str) -> Text { unicode.name_key(name) }

pub fn same(a: Str, b: Str) -> Bool { key(a) == key(b) }

// Names that are compared as `same` does, for when many lookups would make that slow.
pub type NameSet { keys: Set<Text> = Set() }

pub fn NameSet.new(names: [Name]) -> NameSet {
  var set = NameSet {}
  set.extend(names)
  set
}

pub fn NameSet.extend(edit self, names: [Name]) {
  for name in names { @keys.add(key(name)) }
}

pub fn NameSet.has(self, name: Str) -> Bool { @keys.has(key(name)) }
