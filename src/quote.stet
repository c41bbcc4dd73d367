// Writes names and values as SQL tokens. Whatever the caller wrote reaches the SQL through here.

pub fn name(word: Str) -> Text {
  claim result.bytes == enclosed(word.bytes, '"')

  enclose(word, '"')
}

pub fn text(value: Str) -> Text {
  claim result.bytes == enclosed(value.bytes, '\'')

  enclose(value, '\'')
}

pub fn real(number: F64) -> Text {
  require not number.is_nan()

  // SQLite has no word for infinity, but rounds this to it.
  if not number.is_finite() {
    return if number > 0.0 { "9e999" } else { "-9e999" }
  }

  // Without a point, SQLite would read the digits as an exact integer, which may be another number.
  digits = "{number}"
  if digits.has('.') or digits.has('e') { digits } else { "{digits}.0" }
}

fn enclose(content: Str, mark: u8) -> Text {
  claim result.bytes == enclosed(content.bytes, mark)

  var token: List<u8> = [mark]
  for byte in content.bytes {
    token.push(byte)
    if byte == mark { token.push(mark) }
  }

  token.push(mark)
  token.into_text() else panic("adding ASCII marks leaves UTF-8 valid")
}

spec fn enclosed(content: [u8], mark: u8) -> [u8] { [mark] + doubled(content, mark) + [mark] }

spec fn doubled(content: [u8], mark: u8) -> [u8] {
  last = content.last() else return []
  doubled(content[..content.size - 1], mark) + if last == mark { [mark, mark] } else { [last] }
}

// How SQL reads on from an opening mark: two marks stand for one, and a single mark ends the token.
// Returns what the token holds, and the SQL that follows it.
spec fn read_token(sql: [u8], mark: u8) -> ([u8], [u8]) {
  first = sql.first() else return ([], [])
  if first == mark and sql.get(1) != mark { return ([], sql[1..]) }
  (content, rest) = read_token(sql[if first == mark { 2 } else { 1 }..], mark)
  ([first] + content, rest)
}

// A token holds just what it was given, and ends just where it was meant to.
pub proof fn nothing_escapes(content: [u8], mark: u8, rest: [u8]) {
  require rest.first() != mark
  claim read_token(enclosed(content, mark)[1..] + rest, mark) == (content, rest)

  reads_through(content, mark, [mark] + rest)
}

proof fn reads_through(content: [u8], mark: u8, rest: [u8]) {
  claim read_token(doubled(content, mark) + rest, mark).0 == content + read_token(rest, mark).0
  claim read_token(doubled(content, mark) + rest, mark).1 == read_token(rest, mark).1

  if content.last() is some(last) {
    reads_through(content[..content.size - 1], mark, doubled([last], mark) + rest)
  }
}
