// Decides when two spellings are the same name.
import text_search
import unicode

// What all the spellings of one name have in common. Only `id` makes one, so a raw spelling can't
// be compared or looked up by mistake.
pub type Id { text: Text }

pub Id is Equal

// Ignores case, spaces at the ends and whether accents are composed, but not the accents.
pub fn id(spelling: Str) -> Id { Id { text: unicode.name_key(spelling) } }

// Returns the name as it's typed with the Vietnamese keyboard switched off.
pub fn Id.unaccented(self) -> Id { id(drop_accents(@text)) }

// Tells whether `bare` is this name without its accents.
pub fn Id.is_typed_as(self, bare: Id) -> Bool {
  // A search asks this of every name, and most have a letter or a digit that rules them out.
  var rest = bare.text.bytes
  for byte in @text.bytes {
    if byte.is_letter() or byte.is_digit() {
      at = rest.find(byte) else return false
      rest = rest[at + 1..]
    }
  }

  @unaccented() == bare
}

// `text_search.fold` would also merge dashes, quotes and kinds of space, which tell names apart.
fn drop_accents(key: Str) -> Text {
  var letters = ""
  for char in unicode.nfd(key).chars {
    match char {
      '\u{300}'..='\u{36f}' => {}
      'đ' => letters.push('d')
      else => letters.push_char(char)
    }
  }

  letters
}

// What staff may call a folder. That includes a blank name, since inference gives those kinds too.
pub type Spelling = Text
  where not it.is_empty() and not it.has('/'), "can't be empty or have a slash"

// Returns the spelling to show or save: composed, and with no spaces at the ends unless it's blank.
pub fn tidy(spelling: Str) -> Text {
  trimmed = unicode.trim(spelling)
  unicode.nfc(if trimmed.is_empty() { spelling } else { trimmed })
}

// A category that staff have named, such as "tỉnh". Its spellings are merged as a name's are.
pub type Kind { pub readonly text: Text }

pub Kind is Equal

pub fn kind(spelling: Str) -> Kind { Kind { text: unicode.name_key(spelling) } }

pub fn Kind.unaccented(self) -> Kind { kind(drop_accents(@text)) }

// What staff may call a kind.
pub type KindSpelling = Text
  where not unicode.trim(it).is_empty() and not it.has('/'), "can't be blank or have a slash"

// Sorts by letters first and accents second, so that Đà Nẵng doesn't come after Yên Bái.
pub fn sort_key(spelling: Str) -> (Text, Text) { (text_search.fold(spelling), spelling) }
