// Cuts a file or a stream into spans of bytes. A file's spans are only marked out here, so that
// each core can read its own.
import io

pub unique type Input { pub file: io.File?, pub cursor: Cursor }

// Says how much has been cut off. It's apart from the file, which all the cores read.
pub unique type Cursor = in_file(at: Size, size: Size) | in_stream(io.Reader)

pub type Span = unread(at: Size, size: Size) | held(List<u8>)

// It reads standard input if there's no path.
pub fn open(path: Path?) -> Input {
  file = (if path is some(named) { io.open(named) } else { io.open_stdin() })
    else return Input { file: none, cursor: :in_stream(io.stdin()) }
  stat = file.stat()
  if stat.kind is :file and stat.size > 0 { return Input { file, cursor: :in_file(0, stat.size) } }
  Input { file: none, cursor: :in_stream(file.into_reader()) }
}

pub fn Span.bytes(take self, file: io.File?) -> List<u8> {
  match take self {
    :unread(at, size) => read_span(file, at, size)
    :held(bytes) => bytes
  }
}

fn read_span(file: io.File?, at: Size, size: Size) -> List<u8> {
  some(opened) = file else panic("a stream has no unread spans")
  opened.read_exact(at, size) else fail opened.error(:busy)  // It has been cut short meanwhile.
}

// Returns the next bytes without consuming them. There are fewer only at the end of the input.
pub fn Cursor.peek(edit self, file: io.File?, count: Size) -> List<u8> {
  match edit self {
    :in_file(at, size) => read_span(file, at, min(count, size - at))
    :in_stream(reader) => {
      _ = reader.fill(count)
      copy reader.buffered().first_items(count)
    }
  }
}

// Returns none if the input ends first.
pub fn Cursor.cut(edit self, count: Size) -> Span? {
  match edit self {
    :in_file(at, size) => {
      if count > size - at { return none }
      at += count
      :unread(at - count, count)
    }
    :in_stream(reader) => {
      bytes = read_up_to(edit reader, count)
      if bytes.size < count { none } else { :held(bytes) }
    }
  }
}

// The list grows only as bytes arrive, since the count may come from a damaged file.
fn read_up_to(edit reader: io.Reader, count: Size) -> List<u8> {
  var bytes = List<u8>()
  while bytes.size < count and reader.fill(1) > 0 {
    arrived = reader.buffered().first_items(count - bytes.size).size
    bytes.extend(reader.buffered()[..arrived])
    reader.skip(arrived)
  }

  bytes
}

// A record's line is usually shorter than this.
const look_ahead = 512

// Cuts off `count` bytes and the rest of the line that they reach. Returns none at the end.
pub fn Cursor.cut_lines(edit self, file: io.File?, count: Size) -> Span? {
  match edit self {
    :in_file(at, size) => {
      if at == size { return none }
      start = at
      at = min(size, start + count)
      while at < size {
        ahead = read_span(file, at, min(max(look_ahead, at - start - count), size - at))
        if ahead.find('\n') is some(end) {
          at += end + 1
          break
        }

        at += ahead.size
      }

      :unread(start, at - start)
    }
    :in_stream(reader) => {
      var bytes = read_up_to(edit reader, count)
      if bytes.is_empty() { return none }
      while reader.fill(1) > 0 {
        end = reader.buffered().find('\n')
        used = if end is some(at) { at + 1 } else { reader.buffered().size }
        bytes.extend(reader.buffered()[..used])
        reader.skip(used)
        if end is not none { break }
      }

      :held(bytes)
    }
  }
}
