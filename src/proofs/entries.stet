// Why a message that's appended leaves the earlier ones as they were.
part of entries

proof fn earlier_message_is_unchanged(contents: [u8], grown: [u8], at: Int) {
  require contents.is_prefix_of(grown), is_separator_at(grown, contents.size)
  require 0 <= at < contents.size, grown.size <= Size.max_items()
  claim message_at(grown, at) == message_at(contents, at)

  prove every other in 0..contents.size {
    is_separator_at(grown, other) == is_separator_at(contents, other)
  }

  (end, grown_end) = (at + piece_at(contents, at).size, at + piece_at(grown, at).size)
  prove is_separator_at(grown, end)
  prove grown_end <= end
  prove grown_end == end
  prove piece_at(grown, at) == piece_at(contents, at)
}
