// What can be wrong with a store's files.
import ./page { PageNumber }

pub table Flaw | message: Literal {
  not_a_store  | "isn't in this program's format"
  missing      | "is missing from the file"
  bad_checksum | "fails its checksum"
  malformed    | "can't be decoded"
  wrong_size   | "doesn't match the size of the file"
  wrong_level  | "is at the wrong level of the tree"
  wrong_count  | "doesn't have the number of rows that its parent says"
  wrong_key    | "doesn't end with the key that its parent says"
  out_of_order | "has a key that's out of order"
  underfull    | "holds too little"
  used_twice   | "is used twice"
  lost         | "is neither in the tree nor free"
}

pub data Damage { page: PageNumber, flaw: Flaw }

pub Damage is Shown {
  fn text(self) -> LogLine { "the store is damaged: page {@page} {@flaw.message}" }
}

pub data DamagedJournal {}

pub DamagedJournal is Shown {
  fn text(self) -> LogLine { "the store is damaged: its journal can't be read" }
}
