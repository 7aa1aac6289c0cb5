// Why a request wasn't carried out. The client gets the case's name and its message.
pub table Refusal | message: Str {
  bad_request     | "that line isn't a request"
  too_long        | "that line is too long"
  unknown_place   | "the list has no such place"
  unknown_parish  | "the list has no such parish"
  unknown_county  | "the list has no such county"
  try_later       | "the broker can't do that now"
  outcome_unknown | "that may or may not have been saved"
}
