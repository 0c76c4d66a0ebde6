// Why an encoded message has one separator, and reads back.
part of message

// What `encode` puts together. `before` and `after` are the bytes on each side of the checksum.
spec data Parts { first_line: [u8], sum: [u8], words: [u8], fields: [u8], quoted_body: [u8] }

spec fn Parts.before(self) -> [u8] { @first_line + "\n" + field_name }
spec fn Parts.after(self) -> [u8] { " " + @size_and_words() + "\n" + @fields + @padded_body() }
spec fn Parts.size_and_words(self) -> [u8] { decimal(@quoted_body.size) + " " + @words }
spec fn Parts.field(self) -> [u8] { @sum + " " + @size_and_words() }
spec fn Parts.padded_body(self) -> [u8] { @quoted_body + @padding() }

spec fn Parts.padding(self) -> [u8] {
  if @quoted_body.size == 0 or @quoted_body.ends_with("\n") { "\n" } else { "\n\n" }
}

spec fn Parts.make_up(self, text: [u8]) -> Bool {
  text == @before() + @sum + @after()
    and @first_line.starts_with("From ")
    and is_one_line(@first_line)
    and @sum.size == checksum_digits
    and (every byte in @sum { byte > ' ' })
    and is_one_line(@words)
    and is_paragraph(@fields)
}

spec fn is_one_line(text: [u8]) -> Bool {
  every byte in text { byte != '\n' }
}

// Its last line is empty, and no other is.
spec fn is_paragraph(text: [u8]) -> Bool {
  text.ends_with("\n\n")
    and text[0] != '\n'
    and every at in 1..text.size - 1 { text[at - 1] != '\n' or text[at] != '\n' }
}

spec fn has_no_separator(text: [u8]) -> Bool {
  every at in 0..text.size { not is_separator_at(text, at) }
}

proof fn has_one_separator(text: [u8], parts: Parts) {
  require parts.make_up(text), has_no_separator(parts.fields), has_no_separator(parts.quoted_body)
  claim every at in 0..text.size { is_separator_at(text, at) == (at == 0) }
}

// This follows `decode`, a step at a time.
proof fn decodes(text: [u8], parts: Parts, before: [u8], after: [u8]) {
  require parts.make_up(text), before == parts.before(), after == parts.after()
  require parts.sum == checksum(before, after), parse_header(parts.words) is not none
  claim decode(text) is some(found)
    and found.size == text.size
    and found.header == parse_header(parts.words)
    and text.slice(found.body_at, found.body_end) == some(parts.quoted_body)

  Parts { first_line, sum, words, fields, quoted_body } = parts
  mail = fields + parts.padded_body()
  from_field = text[first_line.size + 1..]
  cuts_at(text, first_line, '\n', field_name + parts.field() + "\n" + mail)
  cuts_at(from_field, field_name + parts.field(), '\n', mail)
  prove from_field.cut('\n').0.strip_prefix(field_name) == some(parts.field())
  cuts_at(parts.field(), sum, ' ', parts.size_and_words())
  number_reads_back(quoted_body.size, 0)
  cuts_at(parts.size_and_words(), decimal(quoted_body.size), ' ', words)

  finds_empty_line(text, first_line, field_name + parts.field(), fields, parts.padded_body())
  body_at = text.size - parts.padded_body().size
  prove text[body_at..body_at + quoted_body.size] == quoted_body
  prove text[..before.size] == before and text[before.size + checksum_digits..] == after
  prove text.starts_with("From ") and text.ends_with("\n")
}

proof fn cuts_at(text: [u8], first: [u8], mark: u8, rest: [u8]) {
  require text == first + [mark] + rest, every byte in first { byte != mark }
  claim text.find(mark) == first.size
  claim text.cut(mark).0 == first and text.cut(mark).1 == some(rest)
}

proof fn finds_empty_line(text: [u8], first: [u8], second: [u8], fields: [u8], rest: [u8]) {
  require text == first + "\n" + second + "\n" + fields + rest
  require is_one_line(first), is_one_line(second), second.size > 0, is_paragraph(fields)
  claim text.find_bytes("\n\n") == first.size + second.size + fields.size

  end = first.size + second.size + fields.size
  prove appears_at(text, "\n\n", end)
}
