import ./splitting

// Returns the questions to which the gap after the first word says yes.
fn answers(text: Str) -> Text {
  gap = splitting.words(text)[0].after
  questions = [
    ("joins", gap.joins()),
    ("sets_off", gap.sets_off()),
    ("ends_sentence", gap.ends_sentence()),
    ("runs_on", gap.runs_on()),
    ("may_wrap", gap.may_wrap()),
    ("has_colon_or_line_break", gap.has_colon_or_line_break()),
    ("opens_quotation", gap.opens_quotation()),
    ("has_marks", gap.has_marks()),
  ]
  questions.filter(question => question.1).map(question => question.0).join(" ")
}

test answers {
  "down by"            => "joins runs_on"
  "down-river"         => "joins runs_on"
  "Kerry’s"            => "joins runs_on"
  "Ciarraí\u{a0}Thiar" => "joins runs_on"
  "Co. Kerry"          => "joins"
  "Kerry - by"         => "joins has_marks"
  "Kerry” by"          => "joins has_marks"
  "said “Down"         => "joins opens_quotation has_marks"
  "Kerry: by"          => "joins has_colon_or_line_break has_marks"
  "Kerry \r\nby"       => "joins may_wrap has_colon_or_line_break"
  "Kerry\u{2028}by"    => "joins may_wrap has_colon_or_line_break"
  "Kerry"              => "joins may_wrap has_colon_or_line_break"
  "Kerry, by"          => "sets_off has_marks"
  "Kerry (by"          => "sets_off has_marks"
  "Kerry—by"           => "sets_off has_marks"
  "Kerry,\nby"         => "sets_off has_colon_or_line_break has_marks"
  "Kerry; by"          => "ends_sentence has_marks"
  "Kerry., by"         => "ends_sentence has_marks"
  "Kerry h-. By"       => "ends_sentence runs_on"
}
