// The record of what the operating system ships.
import server/store

// The name of a branch or a package, or a version. Names are only ever compared for equality.
pub type Name = Text
  where is_name(it),
    "must be 1 to 200 letters, digits or . _ + - ~ : ^ @, and start with a letter or a digit"

const name_bytes = ascii_set_where(c => {
  c is 'a'..='z' | 'A'..='Z' | '0'..='9' | '.' | '_' | '+' | '-' | '~' | ':' | '^' | '@'
})

fn is_name(text: Str) -> Bool {
  first = text.get(0) else return false
  text.size <= 200
    and (first.is_letter() or first.is_digit())
    and text.bytes.all(byte => name_bytes.has(byte))
}

pub data Branch { is_supported: Bool }

pub type Catalog { pub branches: store.Table<Text, Branch> = store.Table() }
pub Catalog is store.Tables
