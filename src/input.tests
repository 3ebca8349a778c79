import system { FakeDisk, FakeStdin }

with Fs, Disk, FileInfo, FileControl = FakeDisk.new(), Stdin = FakeStdin.new("")

fn cursor_for(contents: [u8], as_stream: Bool) -> Input {
  io.save("games", contents)
  if as_stream {
    Input { file: none, cursor: :in_stream(io.reader("games")) }
  } else {
    open("games")
  }
}

test "spans of lines end at newlines, and lose nothing" (
  sizes: List<u8>,
  count: u8,
  as_stream: Bool,
) {
  contents = sizes.map(size => "x".repeat(Int(size) * 8)).join("\n").into_bytes()
  var opened = cursor_for(contents, as_stream), joined = List<u8>()
  while opened.cursor.cut_lines(opened.file, Int(count) + 1) is some(span) {
    expect joined.is_empty() or joined.last() == '\n'
    joined.extend(span.bytes(opened.file))
  }

  expect joined == contents
}

test "a span that goes past the end is refused" {
  var opened = cursor_for("abcde", each(false, true))
  expect opened.cursor.peek(opened.file, 9) == "abcde".bytes
  expect (opened.cursor.cut(2) else panic("it fits")).bytes(opened.file) == "ab".bytes
  expect opened.cursor.cut(each(4, 1 << 56)) is none
}

test "a file that's cut short while it's read is an error" {
  var opened = cursor_for("abcde", false)
  span = opened.cursor.cut(4) else panic("it fits")
  io.open_to_write("games").resize(3)
  expect span.bytes(opened.file) fails io.Error { reason: :busy, .. }
}
