// A tag runs from its [ to the matching ], and is only a label. So a line of the list is cut with
// these functions, which pass over any punctuation in a tag.

pub fn brackets_pair_up(text: Str) -> Bool {
  var depth = 0
  for byte in text.bytes {
    depth += depth_change(byte)
    if depth < 0 { return false }
  }

  depth == 0
}

// Returns the text before the first separator that's in no tag, and the text after it if there's
// one. The separator has to be ASCII.
pub fn cut_outside_tags(text: Str, separator: u8) -> (Str, Str?) {
  claim if result.1 is some(after) { after.size < text.size }

  var depth = 0
  for at, byte in text.bytes {
    if depth == 0 and byte == separator { return (text[..at], text[at + 1..]) }
    depth += depth_change(byte)
  }

  (text, none)
}

pub fn split_outside_tags(text: Str, separator: u8) -> List<Str> {
  var parts = List<Str>(), rest = text
  while cut_outside_tags(rest, separator) is (part, some(after)) {
    decreases rest.size

    parts.push(part)
    rest = after
  }

  parts.push(rest)
  parts
}

table depth_change(byte: u8) -> Int {
  '['  => 1
  ']'  => -1
  else => 0
}

expect split_outside_tags("a [b; [c;]; d]; e;", ';') == ["a [b; [c;]; d]", " e", ""]
