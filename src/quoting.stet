// Keeps a body's lines from looking like separators, by the mboxrd convention: a line that begins
// with "From ", after any number of '>', is stored with one more '>'.
//
// A position is "in the margin" if its line has nothing but '>' before it.

fn margin_continues(in_margin: Bool, byte: u8) -> Bool {
  byte == '\n' or (in_margin and byte == '>')
}

pub fn quote(body: [u8]) -> List<u8> {
  claim result == quoted(body, true)

  var stored = List<u8>(), in_margin = true
  for at, byte in body {
    if in_margin and body[at..].starts_with("From ") { stored.push('>') }
    stored.push(byte)
    in_margin = margin_continues(in_margin, byte)
  }

  stored
}

pub fn unquote(stored: [u8]) -> List<u8> {
  claim result == unquoted(stored, true)

  var body = List<u8>(), in_margin = true
  for at, byte in stored {
    if not (in_margin and stored[at..].starts_with(">From ")) { body.push(byte) }
    in_margin = margin_continues(in_margin, byte)
  }

  body
}

pub proof fn no_line_is_a_separator(body: [u8]) {
  claim every at in 0..quote(body).size { not is_separator_at(quote(body), at) }

  quoted_has_no_separator(body, true)
}

pub proof fn quoting_loses_nothing(body: [u8]) {
  claim unquote(quote(body)) == body

  quoted_reads_back(body, true)
}

pub spec fn is_separator_at(text: [u8], at: Int) -> Bool {
  0 <= at < text.size and (at == 0 or text[at - 1] == '\n') and text[at..].starts_with("From ")
}

spec fn quoted(body: [u8], in_margin: Bool) -> [u8] {
  first = body.first() else return []
  rest = [first] + quoted(body[1..], margin_continues(in_margin, first))
  if in_margin and body.starts_with("From ") { ['>'] + rest } else { rest }
}

spec fn unquoted(stored: [u8], in_margin: Bool) -> [u8] {
  first = stored.first() else return []
  rest = unquoted(stored[1..], margin_continues(in_margin, first))
  if in_margin and stored.starts_with(">From ") { rest } else { [first] + rest }
}

proof fn quoted_start(body: [u8], in_margin: Bool) {
  claim if in_margin { not quoted(body, in_margin).starts_with("From ") }

  claim if in_margin and body.starts_with("From ") { quoted(body, in_margin).starts_with(">From ") }
}

proof fn quoted_has_no_separator(body: [u8], in_margin: Bool) {
  claim every at in 0..quoted(body, in_margin).size {
    if in_margin or at > 0 { not is_separator_at(quoted(body, in_margin), at) }
  }

  if body.first() is some(first) {
    quoted_has_no_separator(body[1..], margin_continues(in_margin, first))
  }
}

proof fn quoted_reads_back(body: [u8], in_margin: Bool) {
  claim unquoted(quoted(body, in_margin), in_margin) == body

  if body.first() is some(first) {
    quoted_start(body[1..], margin_continues(in_margin, first))
    quoted_reads_back(body[1..], margin_continues(in_margin, first))
  }
}

expect quote("From me\n>From you\n>>From us") == ">From me\n>>From you\n>>>From us".bytes
expect quote("From: me\n From x\na>From y\nFrom") == "From: me\n From x\na>From y\nFrom".bytes
expect unquote(">From me\n>>From you\n> From us") == "From me\n>From you\n> From us".bytes
