// Why a call was refused. Games know these by number, so add new ones at the end.
pub table Refusal | message: Str {
  not_a_code      | "that isn't a blueprint code"
  unknown_version | "that code is from another version of the game"
  damaged         | "that code was cut short or mistyped"
  malformed       | "that code doesn't describe a building"
  too_many_cells  | "that building has too many cells"
  too_much_work   | "that code would take too much work to expand"
  only_a_piece    | "that's one piece of a longer code"
  limit_too_low   | "messages that short have no room for a code"
  other_text      | "there's other text around that code"
}
