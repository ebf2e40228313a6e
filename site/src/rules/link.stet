// How a riddle is written in a link. Its code is "SIZE.BODY", and the body is
// "WORDS;arrangement:MESSAGE", without the semicolon if there are no taught words.
//
// The body is in base64, so that the link doesn't give the answer away. Its size goes before it,
// where a cut can't take it.
import codec
import ./old_links

// What a link says, before any of it has been checked against the rules.
pub data Contents { taught: List<Text>, arrangement: Text, message: Text }

pub fn write(contents: Contents) -> Text {
  taught = if contents.taught.is_empty() { "" } else { "{contents.taught.join(" ")};" }
  with_size(codec.base64_url("{taught}{contents.arrangement}:{contents.message}"))
}

pub fn read(code: Str) -> Contents? {
  claim if body_of(code) is none { result is none }

  bytes = try codec.from_base64_exact(try body_of(code), codec.base64_url_safe)
  (front, some(message)) = (try bytes.utf8()).cut(':') else return none
  (taught, arrangement) = if front.cut(';') is (words, some(rest)) {
    (words, rest)
  } else {
    ("", front)
  }

  Contents { taught: taught.words().list().map(word => word), arrangement, message }
}

fn with_size(body: Str) -> Text {
  claim body_of(result) == body
  claim every code: Text {
    if code.size < result.size and result.starts_with(code) { body_of(code) is none }
  }

  "{body.size}.{body}"
}

// This is none if the body isn't as long as the code says.
fn body_of(code: Str) -> Str? {
  if old_links.is_unsized(code) { return code }

  (size, some(body)) = code.cut('.') else return none
  if size.to_int() == body.size { body } else { none }
}
