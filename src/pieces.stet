// Reads part of a file a piece at a time. A piece runs from one separator to the next.
import io
import ./quoting { is_separator_at }

// The bytes from `at` to `end` are still to come. After its first `used` bytes, `buffer` has what's
// been read of them.
pub type Cursor {
  pub readonly at: Size,
  pub readonly end: Size,
  buffer: List<u8> = [],
  used: Size = 0,
}
  claim @used <= @buffer.size and @at + @buffer.size - @used <= @end

const separator = "\nFrom "
const chunk_bytes = 64 << 10

// Whether every read of the file agrees that it begins with `contents`. A proof can't know that
// nobody writes over a mailbox, so this is the condition of each claim about its bytes. Unlike
// `io.holds`, it stays true as the file grows.
pub spec fn reads_as(file: io.File, contents: [u8]) -> Bool {
  every io.File.read_exact(source, at, _) returned got {
    if identical(source, file) and got is some(bytes) and at + bytes.size <= contents.size {
      appears_at(contents, bytes, at)
    }
  }
}

// The text from this offset to the next separator, or else to the end.
pub spec fn piece_at(contents: [u8], at: Int) -> [u8] {
  opaque

  require 0 <= at < contents.size
  claim 0 < result.size and appears_at(contents, result, at)
  claim at + result.size == contents.size or is_separator_at(contents, at + result.size)
  claim every inner in at + 1..at + result.size { not is_separator_at(contents, inner) } by {
    prove not appears_at(contents[at..], "\nFrom ", inner - at - 1)
  }

  rest = contents[at..]
  if rest.find_bytes("\nFrom ") is some(offset) { rest[..offset + 1] } else { rest }
}

// What it has read ahead is what `contents` has there.
pub spec fn Cursor.follows(self, contents: [u8]) -> Bool {
  @end == contents.size and appears_at(contents, @buffer[@used..], @at)
}

pub fn Cursor.new(at: Size, end: Size) -> Cursor {
  require at <= end

  Cursor { at, end }
}

pub fn Cursor.buffered(self) -> [u8] { @buffer[@used..] }

pub fn Cursor.skip(edit self, size: Size) {
  require size <= @buffered().size
  claim @at == old @at + size and @end == old @end
  claim every contents: List<u8> {
    if (old self).follows(contents) { @follows(contents) }
  }

  @used += size
  @at += size
}

// Reads until the next piece is buffered, and returns its size.
pub fn Cursor.read_piece(edit self, file: io.File) -> Size {
  require @at < @end
  claim never uses files except [io.File.read_exact]
  claim @at == old @at and @end == old @end
  claim if succeeds { 0 < result <= @buffered().size }
  claim every contents: List<u8> {
    if succeeds and reads_as(file, contents) and (old self).follows(contents) {
      @follows(contents) and @buffered()[..result] == piece_at(contents, @at)
    }
  }

  // The first `searched` bytes begin no separator, so a long body is searched once.
  var searched = 0
  loop {
    invariant every contents: List<u8> {
      if reads_as(file, contents) and (old self).follows(contents) {
        @follows(contents) and searched < piece_at(contents, @at).size
      }
    }

    prove every contents: List<u8> {
      if @follows(contents) and searched < piece_at(contents, @at).size {
        search_is_right(contents, @at, @buffered(), searched)
      }
    } by {
      searches(contents, @at, @buffered(), searched)
    }

    size = @buffered().size
    if @buffered()[searched..].find_bytes(separator) is some(offset) {
      return searched + offset + 1
    }

    if @at + size == @end { return size }
    searched = max(size - separator.size, 0)
    @read_chunk(file)
  }
}

fn Cursor.read_chunk(edit self, file: io.File) {
  claim @at == old @at and @end == old @end and @buffered().size >= (old self).buffered().size
  claim every contents: List<u8> {
    if reads_as(file, contents) and (old self).follows(contents) { @follows(contents) }
  }

  at = @at + @buffered().size
  chunk = file.read_exact(at, min(@end - at, chunk_bytes)) else fail file.error(:changed)
  @buffer.remove_range(0, @used)
  @used = 0
  @buffer.extend(chunk)
}

spec fn search_is_right(contents: [u8], at: Int, buffered: [u8], searched: Int) -> Bool {
  require 0 <= at < contents.size, 0 <= searched <= buffered.size

  size = piece_at(contents, at).size
  if buffered[searched..].find_bytes(separator) is some(offset) {
    size == searched + offset + 1
  } else {
    at + size == contents.size or size > buffered.size - separator.size + 1
  }
}

proof fn searches(contents: [u8], at: Int, buffered: [u8], searched: Int) {
  require 0 <= at < contents.size, appears_at(contents, buffered, at)
  require 0 <= searched <= buffered.size, searched < piece_at(contents, at).size
  claim search_is_right(contents, at, buffered, searched)

  size = piece_at(contents, at).size
  if at + size < contents.size and size - 1 + separator.size <= buffered.size {
    prove appears_at(buffered[searched..], separator, size - 1 - searched)
  }
}
