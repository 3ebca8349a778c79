// The index file, which keeps checked games with their masks, so that a search needn't parse and
// replay them all.
//
// After a signature come blocks, and the last block is empty. Each has its size, its checksum and
// a batch of games. The checksum is seeded with the block's number, so that a block that's lost or
// out of place is noticed too.
import bytes
import io
import xxh
import ./games { Games }

// No game record can begin with this, or with any part of it.
const signature: [u8] = [0x89, 'S', 'H', 'A', 'P', 'E', 'S', '1']
const header_size = 16

pub data Damaged {}

fn checksum(contents: [u8], number: Size) -> u64 { xxh.xxh64(contents, u64(number)) }

pub fn encode(batch: Games) -> List<u8> { bytes.encode(batch) }

pub type Writer { blocks_written: Size }

pub fn Writer.start(add: fn([u8]) fails io.Error) -> Writer {
  add(signature)
  Writer { blocks_written: 0 }
}

pub fn Writer.write(edit self, contents: [u8], add: fn([u8]) fails io.Error) {
  add(u64(contents.size).le_bytes())
  add(checksum(contents, @blocks_written).le_bytes())
  add(contents)
  @blocks_written += 1
}

pub fn Writer.finish(edit self, add: fn([u8]) fails io.Error) { @write([], add) }

// Returns false, and consumes nothing, if the input isn't an index.
pub fn skip_signature(edit input: io.Reader) -> Bool {
  _ = input.fill(signature.size)
  if not input.buffered().starts_with(signature) { return false }
  input.skip(signature.size)
  true
}

pub unique type Reader { input: io.Reader, blocks_read: Size, has_ended: Bool }

// The input has to be just past the signature.
pub fn Reader.new(take input: io.Reader) -> Reader {
  Reader { input, blocks_read: 0, has_ended: false }
}

// A block that hasn't been checked yet.
pub type Block { number: Size, checksum: u64, contents: List<u8> }

pub fn Reader.next_block(edit self) -> Block? {
  if @has_ended { return none }
  header = @read(header_size)
  size = Size.of(header.load_le64(0)) else fail Damaged {}
  block = Block { number: @blocks_read, checksum: header.load_le64(8), contents: @read(size) }
  @blocks_read += 1
  if size > 0 { return block }
  if not block.is_sound() or @input.fill(1) > 0 { fail Damaged {} }
  @has_ended = true
  none
}

// The list grows only as bytes arrive, since a damaged size may be huge.
fn Reader.read(edit self, size: Size) -> List<u8> {
  var contents = List<u8>()
  while contents.size < size {
    count = min(@input.fill(1), size - contents.size)
    if count == 0 { fail Damaged {} }
    contents.extend(@input.buffered()[..count])
    @input.skip(count)
  }

  contents
}

fn Block.is_sound(self) -> Bool { checksum(@contents, @number) == @checksum }

pub fn Block.decode(self) -> Games {
  if not @is_sound() { fail Damaged {} }
  bytes.try_decode<Games>(@contents) else fail Damaged {}
}
