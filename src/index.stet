// The index file, which keeps checked games with their masks, so that a search needn't parse and
// replay them all.
//
// After a signature come blocks, and the last block is empty. Each has its size, its checksum and
// a batch of games. The checksum is seeded with the block's number, so that a block that's lost or
// out of place is noticed too.
import bytes
import crc
import io
import xxh
import ./batch { Batch }
import ./games { Games }
import ./input { Cursor, Span }
import ./transcripts { Transcripts }

// No game record can begin with this, or with any part of it.
pub const signature: [u8] = [0x89, 'S', 'H', 'A', 'P', 'E', 'S', '2']

// The first version's blocks had a Games each. They're still read, and packed as they arrive.
const first_signature: [u8] = [0x89, 'S', 'H', 'A', 'P', 'E', 'S', '1']
const header_size = 16

pub data Damaged {}

pub type Version = first | second

fn Version.checksum(self, contents: [u8], number: Size) -> u64 {
  match self {
    :first => xxh.xxh64(contents, u64(number))
    :second => crc.crc64(u64(number), contents)
  }
}

// The end of an index is a block with no contents.
pub fn header(contents: [u8], number: Size) -> List<u8> {
  concat([u64(contents.size).le_bytes(), Version.second.checksum(contents, number).le_bytes()])
}

pub type Reader { version: Version, blocks_read: Size }

// Returns none, and consumes nothing, if the input isn't an index.
pub fn Reader.open(edit cursor: Cursor, file: io.File?) -> Reader? {
  start = cursor.peek(file, signature.size)
  if start != signature and start != first_signature { return none }
  _ = cursor.cut(signature.size)
  Reader { version: if start == signature { :second } else { :first }, blocks_read: 0 }
}

// A block that hasn't been read or checked yet.
pub type Block { version: Version, number: Size, checksum: u64, contents: Span }

// Returns none after the last one, and mustn't be called again.
pub fn Reader.next_block(edit self, edit cursor: Cursor, file: io.File?) -> Block? {
  fields = (cursor.cut(header_size) else fail Damaged {}).bytes(file)
  size = Size.of(fields.load_le64(0)) else fail Damaged {}
  contents = cursor.cut(size) else fail Damaged {}
  block = Block { version: @version, number: @blocks_read, checksum: fields.load_le64(8), contents }
  @blocks_read += 1
  if size > 0 { return block }
  if block.checksum != @version.checksum([], block.number) { fail Damaged {} }
  if not cursor.peek(file, 1).is_empty() { fail Damaged {} }
  none
}

pub fn Block.decode(take self, file: io.File?) -> Batch {
  contents = (take @contents).bytes(file)
  if @version.checksum(contents, @number) != @checksum { fail Damaged {} }
  if @version is :second { return batch.from_bytes(contents) else fail Damaged {} }
  saved = bytes.try_decode<Games>(contents) else fail Damaged {}
  batch.pack(Transcripts.of(saved)) else fail Damaged {}
}
