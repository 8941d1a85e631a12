// A grant's name, with its white space tidied so that two spellings of it are equal.
import server/store
import ../share/white_space { tidied }

// A grant as someone typed or pasted it.
pub type TypedGrant = Text where tidied(it).char_count() <= 60, "Keep the grant to 60 characters."

// Only this file can make one, so two that differ only in white space are always equal. `name` is
// "" for no grant.
pub type Grant { pub readonly name: Text }

pub fn Grant.new(typed: TypedGrant) -> Grant { Grant { name: tidied(typed) } }

pub Grant is store.Row {
  version = 2
  fn upgrade(take old: GrantV1) -> Grant { Grant { name: tidied(old) } }
}

// Earlier releases saved a grant as it was typed.
pub type GrantV1 = Text where it.char_count() <= 60
