// Every list in a message can be read back as just the items that it was made from, so two
// different lists never read the same.

import limits { Restriction, Value }

// Items are made of these, so that the characters that matter often meet.
table Piece | spelling: Str {
  letter    | "a"
  accent    | "é"
  space     | " "
  tab       | "\t"
  comma     | ","
  separator | ", "
  open      | "["
  close     | "]"
  quote     | "\""
  backslash | "\\"
}

// Reads a list as a person would, and returns none if that takes any guessing.
fn read_list(shown: Str) -> List<Text>? {
  var rest = try shown.strip_prefix("["), items = List<Text>()
  while rest != "]" {
    if not items.is_empty() { rest = try rest.strip_prefix(", ") }
    (item, after) = try if rest.starts_with("\"") { read_quoted(rest) } else { read_bare(rest) }
    items.push(item)
    rest = after
  }

  items
}

fn read_bare(text: Str) -> (Text, Str)? {
  end = try text.bytes.find_where(byte => byte is ',' | '[' | ']' | '"')
  if not is_plain(text[..end]) { return none }
  (text[..end], text[end..])
}

// Quotes that aren't needed are refused, and so is a backslash that isn't.
fn read_quoted(text: Str) -> (Text, Str)? {
  var bytes = List<u8>(), at = 1
  while try text.get(at) != '"' {
    if text[at] == '\\' {
      at += 1
      if try text.get(at) is not '"' | '\\' { return none }
    }

    bytes.push(text[at])
    at += 1
  }

  item = try bytes.into_text()
  if is_plain(item) { return none }
  (item, text[at + 1..])
}

fn is_plain(item: Str) -> Bool {
  item != ""
    and item.trim_chars(" ") == item
    and [",", "[", "]", "\""].all(mark => not item.contains(mark))
}

fn expect_to_read_back(items: [Text]) {
  expect read_list("{Value.list(items)}") == items

  restrictions: List<Restriction> = [
    :only_choices(items),
    :only_members(items),
    :require_members(items),
    :ban_members(items),
    :force(:list(items)),
  ]

  for restriction in restrictions {
    shown = "{restriction}"
    expect read_list(shown[shown.find_or_end('[')..]) == items
  }
}

test "a list of items that are full of punctuation reads back" (items: List<List<Piece>>) {
  expect_to_read_back(items.map(pieces => pieces.map(piece => piece.spelling).join("")))
}

test "a list of any text reads back" (items: List<Text>) { expect_to_read_back(items) }
