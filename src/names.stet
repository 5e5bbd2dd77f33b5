// Decides when two spellings are the same name.
import text_search
import unicode

// What all the spellings of one name have in common. Only `id` makes one, so a raw spelling can't
// be compared or looked up by mistake.
pub type Id { text: Text }

pub Id is Equal

// Ignores case, spaces at the ends and whether accents are composed, but not the accents.
pub fn id(spelling: Str) -> Id { Id { text: unicode.name_key(spelling) } }

// A category that staff have named, such as "tỉnh". Its spellings are merged as a name's are.
pub type Kind { pub readonly text: Text }

pub Kind is Equal

pub fn kind(spelling: Str) -> Kind { Kind { text: unicode.name_key(spelling) } }

// Sorts by letters first and accents second, so that Đà Nẵng doesn't come after Yên Bái.
pub fn sort_key(spelling: Str) -> (Text, Text) { (text_search.fold(spelling), spelling) }
