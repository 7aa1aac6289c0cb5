// Why a request wasn't carried out. The client gets its code and its message.
pub table Refusal   | message: Str {
  bad_request       | "that line isn't a request"
  too_long          | "that line is too long"
  sign_in_first     | "the first line has to be a sign_in"
  bad_token         | "that token isn't known"
  signed_in_already | "this connection has already signed in"
  researchers_only  | "only a researcher may do that"
  unknown_seq       | "your inbox has no such message"
  unknown_area      | "the list has no parish or county with that id"
  unknown_place     | "the list has no such place"
  needs_area        | "the list has no such place, so give its parish or county"
  unknown_parish    | "the list has no such parish"
  unknown_county    | "the list has no such county"
  ref_reused        | "you've published a different note with that ref"
  not_received      | "you haven't been sent that revision of that note"
  out_of_date       | "the note has a later revision, which is in your inbox"
  over_quota        | "that would be too many notes or revisions"
  try_later         | "the broker can't do that now"
  outcome_unknown   | "that may or may not have been saved"
}

// A refusal's code is its name, except that `needs_area` is `unknown_place` with some advice.
pub fn Refusal.code(self) -> Str {
  if self is :needs_area { Refusal.unknown_place.name } else { @name }
}
