// Writes the line for each request. A test writes its own JSON only if the JSON is what it's about.
import json

fn op(name: Str) -> json.Writer { json.object().put("op", name) }

pub fn sign_in(name: Str) -> Text {
  op("sign_in").put("token", "{name}-0123456789abcdef").finish()
}

pub fn find(name: Str) -> Text { op("find").put("name", name).finish() }

pub fn check_in(at: Str, on_site: Bool? = none) -> Text {
  request = op("check_in").put("at", at)
  if on_site is some(value) { request.put("on_site", value).finish() } else { request.finish() }
}

pub fn publish(
  text: Str,
  place: Str = "Ballybeg",
  parish: Str? = none,
  county: Str? = none,
  ref: Str? = none,
) -> Text {
  var request = op("publish").put("place", place).put("text", text)
  for (name, field) in [("parish", parish), ("county", county), ("ref", ref)] {
    if field is some(value) { request = request.put(name, value) }
  }

  request.finish()
}

pub fn follow(area: Str) -> Text { op("follow").put("area", area).finish() }
pub fn unfollow(area: Str) -> Text { op("unfollow").put("area", area).finish() }
pub fn listen(after: Int) -> Text { op("listen").put("after", after).finish() }

pub fn resolve(note: Int, revision: Int, place: Str) -> Text {
  op("resolve").put("note", note).put("revision", revision).put("place", place).finish()
}

// `name` is "teach" or "forget".
pub fn instruct(name: Str, spelling: Str, place: Str) -> Text {
  op(name).put("name", spelling).put("place", place).finish()
}
