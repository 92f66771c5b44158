// Words the refusal of a JSON file, so that it says which entry is wrong.

import json

// The library's own message is for a log, and has `*` for an entry's name. Its `public_message`
// cuts a long name short and escapes it twice, so the name is read from the file instead.
pub fn message(source: [u8], e: json.Error) -> Text {
  if e.logged_path().cut_text(".*") is (field, some(rest)) and name_at(source, e) is some(name) {
    return "\"{field}.{name}{rest}\": {e.reason}"
  }

  if listed_loss(source, e) is some(name) { "{e} (the loss \"{name}\")" } else { "{e}" }
}

// A file that was refused may repeat a name, or be nested to any depth.
fn parse(text: Str) -> json.Doc? {
  options = json.Options { allow_duplicates: true, keep_deeper_raw: true }
  json.parse_with(text, options) catch _ { none }
}

// With the file cut off at the value that was refused, its entry is the last of the last field.
fn name_at(source: [u8], e: json.Error) -> Text? {
  before = source[..try e.offset].utf8_lossy()
  doc = try parse(try json.complete_partial("{before.trim_prefix("\u{feff}")}\"\""))
  field = try (try doc.root().as_object()).last()
  entry = try (try field.value.as_object()).last()
  copy entry.name
}

// The tables' losses are a list, so a path has only a position, or nothing if a name is repeated.
fn listed_loss(source: [u8], e: json.Error) -> Text? {
  if e.logged_path().strip_prefix("losses[") is some(rest) {
    at = try rest.cut(']').0.to_int()
    doc = try parse(source.utf8_lossy())
    return copy try doc.at("losses").item(at).at("name").as_text()
  }

  // The only message that's ours for the whole list is the one about a repeated name.
  if e.logged_path() != "losses" or not e.has_own_message() { return none }
  doc = try parse(source.utf8_lossy())
  var seen = Set<Text>()
  for loss in try doc.at("losses").as_list() {
    name = try loss.at("name").as_text()
    if seen.has(name) { return copy name }
    seen.add(name)
  }

  none
}
