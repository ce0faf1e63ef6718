// Why a command may be refused, which makes it exit with 2.
pub table Refusal  | message: Literal {
  no_store         | "that folder has no store in it"
  not_empty        | "a new store needs an empty folder"
  limit_too_strict | "no fingerprints are long enough for that many pairs at that rate"
  season_deleted   | "a season that hadn't expired by that day has been deleted; is the date right?"
  store_replaced   | "another store has taken that folder since the command began"
  clock_reset      | "the clock reads earlier than 2027; is the clock right?"
}
