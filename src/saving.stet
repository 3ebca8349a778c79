// Writes generated records, or an index of some games. The main core writes the parts that are
// ready, while all the cores make more.
import cores
import file_changes
import file_details
import io
import queue
import tasks
import ./generator
import ./index
import ./records
import ./source { Numbers, Source }

pub unique type Contents = records(seed: Int, count: Size) | index(Source)

const parts_waiting = 6

locked port Parts = queue.Queue<List<u8>> { handle }

fn parts(take request: queue.Request<List<u8>>) -> queue.Response<List<u8>> {
  Parts.handle(request)
}

// It prints the games if there's no path. If one side fails, the other is canceled and gives up
// with NoAnswer, but it's the first failure that's reported.
pub fn save(take contents: Contents, out: Path?) {
  is_index = contents is :index(_)
  var unused: Contents? = contents
  with Parts = queue.Queue<List<u8>>.new(parts_waiting) {
    _ = tasks.all(
      () => make_parts(unused.take() else panic("it runs once")),
      () => if out is some(path) and is_plain_file(path) {
        save_eagerly(is_index, path)
      } else {
        io.save_or_print(out, add => write_parts(is_index, add))
      },
    )
  }
}

fn make_parts(take contents: Contents) {
  match take contents {
    :records(seed, count) => _ = cores.fold_stream(
      Numbers { count },
      (edit numbers) => numbers.next_range(),
      :in_order,
      (),
      (take range) => records.format(generator.generate(seed, range.0, range.1)),
      (edit _nothing, take part) => send(part),
    )
    :index(games) =>
      games.fold((), (take batch) => batch.into_bytes(), (edit _nothing, take part) => send(part))
  }

  queue.close(parts)
}

fn send(take part: List<u8>) {
  if not queue.put(parts, part) { fail NoAnswer {} }
}

fn write_parts(is_index: Bool, add: fn([u8]) fails io.Error) {
  var count: Size = 0
  if is_index { add(index.signature) }
  loop {
    part = match queue.pop(parts) {
      :ok(ready) => ready
      :done => break
      :not_yet => fail NoAnswer {}
    }

    if is_index { add(index.header(part, count)) }
    add(part)
    count += 1
  }

  if is_index { add(index.header([], count)) }
}

// If the path can't be looked at, `save_or_print` will say why.
fn is_plain_file(path: Path) -> Bool {
  found = file_details.metadata(path, follow: false) catch _ { return false }
  found is none or found?.kind == :file
}

const bytes_per_sync = 1 << 23

// Keeps the disk busy from the start, so that the save's own sync has little left to do.
fn save_eagerly(is_index: Bool, path: Path) {
  file_changes.save_by_writer(path, f: (edit writer) => {
    var synced: Size = 0
    write_parts(is_index, bytes => {
      writer.add(bytes)
      if writer.position() - synced >= bytes_per_sync {
        synced = writer.position()
        start_sync(edit writer)
      }
    })

    // This learns how the last of those ended, so the save's sync is a new one that covers it all.
    if synced > 0 { writer.sync() }
  })
}

// A sync goes on after its wait has timed out.
fn start_sync(edit writer: file_changes.Writer) {
  tasks.limit_waits(10us, () => writer.sync()) catch io.Error { reason: :busy | :canceled, .. } {}
}
