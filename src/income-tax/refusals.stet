// Words the refusal of a JSON file, so that it says which entry is wrong.

import json
import ../names

// A json.Error's own text is meant for a log, and has `*` for an entry's name. Its `public_message`
// cuts a long name short and escapes it twice, so the name is read from the file instead.
pub fn message(source: [u8], e: json.Error) -> Text {
  path = e.logged_path()
  if path.cut_text(".*") is (field, some(rest)) and refused_entry(source, e) is some(name) {
    return "\"{field}.{name}{rest}\": {e.reason}"
  }

  // The tables' losses are a list, so a path has only a position, or none if a name is repeated.
  loss = if is_repeated_loss(e) { repeated_loss(source) } else { loss_at(source, path) }
  if loss is some(name) { "{e} (the loss \"{name}\")" } else { "{e}" }
}

// A file that was refused may repeat a name, or be nested to any depth.
fn parse(text: Str) -> json.Doc? {
  options = json.Options { allow_duplicates: true, keep_deeper_raw: true }
  json.parse_with(text, options) catch _ { none }
}

// The name of the entry that holds the refused value. With the file cut off at that value, it's the
// last entry of the last field.
fn refused_entry(source: [u8], e: json.Error) -> Text? {
  doc = try parse_up_to(source, try e.offset)
  field = try (try doc.root().as_object()).last()
  entry = try (try field.value.as_object()).last()
  copy entry.name
}

// Reads the file as if it ended with the value that starts at `offset`. So `{"a": {"b": -1, ...` is
// read as `{"a": {"b": ""}}`.
fn parse_up_to(source: [u8], offset: Size) -> json.Doc? {
  // `complete_partial` closes the open brackets, but drops a name that has no value yet. So an
  // empty string stands in for the value. It also doesn't skip a byte-order mark.
  placeholder = `""`
  before = source[..offset].utf8_lossy()
  parse(try json.complete_partial("{before.trim_prefix("\u{feff}")}{placeholder}"))
}

// The name of the loss that a path such as `losses[2].limit` leads into.
fn loss_at(source: [u8], path: Str) -> Text? {
  rest = try path.strip_prefix("losses[")
  at = try rest.cut(']').0.to_int()
  doc = try parse(source.utf8_lossy())
  copy try doc.at("losses").item(at).at("name").as_text()
}

// The only rule that the type Losses has for the whole list is that no name is repeated.
fn is_repeated_loss(e: json.Error) -> Bool { e.logged_path() == "losses" and e.has_own_message() }

fn repeated_loss(source: [u8]) -> Text? {
  doc = try parse(source.utf8_lossy())
  var listed = List<Text>()
  for loss in try doc.at("losses").as_list() { listed.push(loss.at("name").as_text() else break) }
  listed[try names.find_repeat(listed)]
}
