// Writes generated records, or an index of some games, while the cores make the later parts.
import cores
import file_changes
import file_details
import io
import queue
import tasks
import ./generator
import ./index
import ./records
import ./source { Numbers, Source }

pub unique type Contents = records(seed: Int, count: Size) | index(Source)

// Passes the file's bytes to `add` in order, from any core.
fn Contents.fold<S: Owned, E: Copy>(
  take self,
  take initial: S,
  add: concurrent fn(edit S, take List<u8>) fails E,
) -> S {
  match take self {
    :records(seed, count) => {
      (out, _) = cores.fold_stream(
        Numbers { count },
        (edit numbers) => numbers.next_range(),
        :in_order,
        initial,
        (take range) => records.format(generator.generate(seed, range.0, range.1)),
        add,
      )

      out
    }
    :index(games) => {
      var start = initial
      add(edit start, copy index.new_signature)
      var (out, writer) = games.fold(
        (start, index.Writer.new()),
        (take batch) => batch.into_bytes(),
        (edit so_far, take block) => {
          add(edit so_far.0, so_far.1.header(block))
          add(edit so_far.0, block)
        },
      )

      add(edit out, writer.header([]))
      out
    }
  }
}

// It prints the contents if there's no path.
pub fn save(take contents: Contents, out: Path?) {
  var unused: Contents? = contents  // A closure can only move a value out of an optional.
  if out is some(path) and is_plain_file(path) {
    file_changes.save_by_writer(
      path,
      f: (edit writer) => write_file(taken(edit unused), edit writer),
    )
  } else {
    with Parts = queue.Queue<Part>.new(parts_waiting) {
      _ = tasks.all(() => send_parts(taken(edit unused)), () => receive_parts(out))
    }
  }
}

fn taken(edit unused: Contents?) -> Contents { unused.take() else panic("it's only saved once") }

// If the path can't be looked at, `save_or_print` will say why.
fn is_plain_file(path: Path) -> Bool {
  found = file_details.metadata(path, follow: false) catch _ { return false }
  found is none or found?.kind == :file
}

const bytes_per_sync = 1 << 23

// `synced` is how much had been written when the last sync began.
unique type Output { writer: file_changes.Writer, synced: Size = 0 }

// Keeps the disk busy from the start, so that the save's own sync has little left to do.
fn Output.add(edit self, bytes: [u8]) {
  @writer.add(bytes)
  if @writer.position() - @synced < bytes_per_sync { return }
  @synced = @writer.position()

  // The sync goes on after its wait has timed out.
  tasks.limit_waits(10us, () => @writer.sync()) catch io.Error { reason: :busy | :canceled, .. } {}
}

fn write_file(take contents: Contents, edit writer: file_changes.Writer) {
  Output { writer: finished, synced } =
    contents.fold(Output { writer: writer.take() }, (edit output, take bytes) => output.add(bytes))
  writer = finished

  // This learns how the last of those syncs ended, so the save's is a new one that covers it all.
  if synced > 0 { writer.sync() }
}

// Standard output, links, pipes and the like can only be written by the main core, so their parts
// wait in a queue. It would copy a list that wasn't frozen.
type Part = Frozen<List<u8>>

const parts_waiting = 12

locked port Parts = queue.Queue<Part> { handle }

fn parts(take request: queue.Request<Part>) -> queue.Response<Part> { Parts.handle(request) }

// If one side of the queue fails, the other is canceled and gives up with NoAnswer. It's the first
// failure that's reported.
fn send_parts(take contents: Contents) {
  contents.fold((), (edit _nothing, take bytes) => {
    if not queue.put(parts, Frozen.of(bytes)) { fail NoAnswer {} }
  })

  queue.close(parts)
}

fn receive_parts(out: Path?) {
  io.save_or_print(
    out,
    add => loop {
      match queue.pop(parts) {
        :ok(part) => add(part.value)
        :done => break
        :not_yet => fail NoAnswer {}
      }
    },
  )
}
