// What can be wrong with a store's files.
import ./page { PageNumber }

pub table Flaw | message: Literal {
  not_a_store  | "isn't in this program's format"
  missing      | "is missing from the file"
  bad_checksum | "fails its checksum"
}

pub data Damage { page: PageNumber, flaw: Flaw }

pub Damage is Shown {
  fn text(self) -> LogLine { "the store is damaged: page {@page} {@flaw.message}" }
}
