// The index file, which keeps checked games with their masks, so that a search needn't parse and
// replay them all.
//
// After a signature come blocks, and the last block is empty. Each has its size, its checksum and
// a batch of games. The checksum covers the signature and all the batches so far, so that a block
// that's lost, out of place or from another index is noticed too.
import crc
import io
import xxh
import ./batch { Batch }
import ./input { Cursor, Span }
import ./masked_games { MaskedGames }

// No game record can begin with this, or with any part of it.
pub const signature: [u8] = [0x89, 'S', 'H', 'A', 'P', 'E', 'S', '3']

// Earlier versions are still read. Their checksums only cover one block and its number. The first
// version's blocks had MaskedGames, and are packed as they arrive.
const first_signature: [u8] = [0x89, 'S', 'H', 'A', 'P', 'E', 'S', '1']
const second_signature: [u8] = [0x89, 'S', 'H', 'A', 'P', 'E', 'S', '2']
const header_size = 16

pub data Damaged {}

pub type Version = first | second | third

// The seed is the checksum of what came before, or in an earlier version the block's number.
fn Version.checksum(self, contents: [u8], seed: u64) -> u64 {
  match self {
    :first => xxh.xxh64(contents, seed)
    :second | :third => crc.crc64(seed, contents)
  }
}

fn first_seed() -> u64 { Version.third.checksum(signature, 0) }

pub type Writer { checksum: u64 }

pub fn Writer.new() -> Writer { Writer { checksum: first_seed() } }

// Returns the next block's header. The end of an index is a block with no contents.
pub fn Writer.header(edit self, contents: [u8]) -> List<u8> {
  @checksum = Version.third.checksum(contents, @checksum)
  concat([u64(contents.size).le_bytes(), @checksum.le_bytes()])
}

pub type Reader { version: Version, seed: u64 }

// Returns none, and consumes nothing, if the input isn't an index.
pub fn Reader.open(edit cursor: Cursor, file: io.File?) -> Reader? {
  start = cursor.peek(file, signature.size)
  reader = if start == signature {
    Reader { version: :third, seed: first_seed() }
  } else if start == second_signature {
    Reader { version: :second, seed: 0 }
  } else if start == first_signature {
    Reader { version: :first, seed: 0 }
  } else {
    return none
  }

  _ = cursor.cut(signature.size)
  reader
}

// An index that has become shorter since it was opened has been overwritten.
fn Version.bytes_of(self, take span: Span, file: io.File?) -> List<u8> {
  span.bytes(file) catch e {
    if self is :third and e.reason is :busy { fail Damaged {} }
    fail e
  }
}

// A block that hasn't been read or checked yet. Its seed comes from the header before it, so it's
// only known to be sound once the earlier blocks have been decoded too.
pub type Block { version: Version, seed: u64, checksum: u64, contents: Span }

// Returns none after the last one, and mustn't be called again.
pub fn Reader.next_block(edit self, edit cursor: Cursor, file: io.File?) -> Block? {
  fields = @version.bytes_of(cursor.cut(header_size) else fail Damaged {}, file)
  size = Size.of(fields.load_le64(0)) else fail Damaged {}
  contents = cursor.cut(size) else fail Damaged {}
  block = Block { version: @version, seed: @seed, checksum: fields.load_le64(8), contents }
  @seed = if @version is :third { block.checksum } else { @seed + 1 }
  if size > 0 { return block }
  if block.checksum != @version.checksum([], block.seed) { fail Damaged {} }
  if not cursor.peek(file, 1).is_empty() { fail Damaged {} }
  none
}

pub fn Block.decode(take self, file: io.File?) -> Batch {
  contents = @version.bytes_of(take @contents, file)
  if @version.checksum(contents, @seed) != @checksum { fail Damaged {} }
  if @version is not :first { return batch.from_bytes(contents) else fail Damaged {} }
  saved = MaskedGames.decode(contents) else fail Damaged {}
  batch.pack(saved.played) else fail Damaged {}
}
