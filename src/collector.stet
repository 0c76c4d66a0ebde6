// Who took a parcel, and how a mark's body records that.

pub type Collector = Text where is_collector(it)

const prefix = "Collected by "

fn is_collector(text: Str) -> Bool {
  not text.has_controls() and text.chars.any(char => not char.is_space())
}

pub fn parse(name: [u8]) -> Collector? { Collector.of(try name.utf8()) }

pub fn mark_body(name: Collector?) -> Text {
  // The name reads back exactly, and none is made up.
  claim named_in(result) == name

  if name is some(text) { "{prefix}{text}\n" } else { "" }
}

pub fn named_in(body: [u8]) -> Collector? {
  line = try body.strip_suffix("\n")
  parse(try line.strip_prefix(prefix))
}
