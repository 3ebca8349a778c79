// The index file, which keeps checked games with their masks, so that a search needn't parse and
// replay them all.
//
// After a signature come blocks, and the last block is empty. Each has its size, its checksum and
// a batch of games. The checksum covers the signature and all the batches so far, so that a block
// that's lost, out of place or from another index is noticed too.
import crc
import io
import xxh
import ./batch { Batch }
import ./input { Cursor, Span }
import ./masked_games { MaskedGames }

pub data Damaged {}

const signature_size = 8
const header_size = 16

// The blocks before some point in an index. It has their number, and the last one's checksum, or
// the signature's if there are none.
data Earlier { blocks: u64, checksum: u64 }

fn Earlier.new(signature: [u8]) -> Earlier {
  Earlier { blocks: 0, checksum: crc.crc64(0, signature) }
}

fn Earlier.add_block(edit self, checksum: u64) {
  @blocks += 1
  @checksum = checksum
}

// All that differs between the versions of the format.
data Version {
  signature: [u8; signature_size],  // No game record can begin with this, or with any part of it.
  checksum: fn([u8], Earlier) -> u64,
  decode: fn(take List<u8>) -> Batch?,
  shrinking_is_damage: Bool,  // Otherwise a file that shrinks while it's read is only busy.
}

// This is the one that's written.
const third_version = Version {
  signature: [0x89, 'S', 'H', 'A', 'P', 'E', 'S', '3'],
  checksum: chained_crc,
  decode: batch.from_bytes,
  shrinking_is_damage: true,
}

const second_version = Version {
  signature: [0x89, 'S', 'H', 'A', 'P', 'E', 'S', '2'],
  checksum: numbered_crc,
  decode: batch.from_bytes,
  shrinking_is_damage: false,
}

const first_version = Version {
  signature: [0x89, 'S', 'H', 'A', 'P', 'E', 'S', '1'],
  checksum: numbered_xxh,
  decode: pack_masked_games,
  shrinking_is_damage: false,
}

const versions = [first_version, second_version, third_version]

// A chained checksum covers all the blocks so far, and a numbered one just a block and its number.
fn chained_crc(contents: [u8], earlier: Earlier) -> u64 { crc.crc64(earlier.checksum, contents) }
fn numbered_crc(contents: [u8], earlier: Earlier) -> u64 { crc.crc64(earlier.blocks, contents) }
fn numbered_xxh(contents: [u8], earlier: Earlier) -> u64 { xxh.xxh64(contents, earlier.blocks) }

fn pack_masked_games(take contents: List<u8>) -> Batch? {
  saved = try MaskedGames.decode(contents)
  batch.pack(saved.played)
}

pub type Writer { earlier: Earlier }

// A new index begins with this, before the Writer's first block.
pub const new_signature: [u8] = third_version.signature

pub fn Writer.new() -> Writer { Writer { earlier: Earlier(new_signature) } }

// Returns the next block's header. The end of an index is a block with no contents.
pub fn Writer.header(edit self, contents: [u8]) -> List<u8> {
  checksum = third_version.checksum(contents, @earlier)
  @earlier.add_block(checksum)
  concat([u64(contents.size).le_bytes(), checksum.le_bytes()])
}

pub type Reader { version: Version, earlier: Earlier }

// Returns none, and consumes nothing, if the input isn't an index.
pub fn Reader.open(edit cursor: Cursor, file: io.File?) -> Reader? {
  start = cursor.peek(file, signature_size)
  version = try versions.first_where(it => it.signature[..] == start)
  _ = cursor.cut(signature_size)
  Reader { version, earlier: Earlier(start) }
}

// An index that has become shorter since it was opened has been overwritten.
fn Version.bytes_of(self, take span: Span, file: io.File?) -> List<u8> {
  span.bytes(file) catch e {
    if @shrinking_is_damage and e.reason is :busy { fail Damaged {} }
    fail e
  }
}

// A block that hasn't been read or checked yet. `earlier` comes from the header before it, so it's
// only known to be sound once the earlier blocks have been decoded too.
pub type Block { version: Version, earlier: Earlier, checksum: u64, contents: Span }

// Returns none after the last one, and mustn't be called again.
pub fn Reader.next_block(edit self, edit cursor: Cursor, file: io.File?) -> Block? {
  fields = @version.bytes_of(cursor.cut(header_size) else fail Damaged {}, file)
  size = Size.of(fields.load_le64(0)) else fail Damaged {}
  contents = cursor.cut(size) else fail Damaged {}
  block = Block { version: @version, earlier: @earlier, checksum: fields.load_le64(8), contents }
  @earlier.add_block(block.checksum)
  if size > 0 { return block }
  if block.checksum != @version.checksum([], block.earlier) { fail Damaged {} }
  if not cursor.peek(file, 1).is_empty() { fail Damaged {} }
  none
}

pub fn Block.decode(take self, file: io.File?) -> Batch {
  contents = @version.bytes_of(take @contents, file)
  if @version.checksum(contents, @earlier) != @checksum { fail Damaged {} }
  @version.decode(contents) else fail Damaged {}
}
