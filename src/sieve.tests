import random
import ./drawing
import ./follow { Places }
import ./generator
import ./model
import ./plan { Plan }
import ./replay { Hit, Replayer }
import ./samples { batch_of }

const drawings = [
  "X.", ".X./XO.", "X.X", ".../.*./...", "###/#.X/#o.", "X.../...O", "X./../../../../.O",
]

test "the sieve drops places, but never a match" (seed: u64) {
  var rng = random.new(seed), played = generator.generate(rng.below(1000), 0, 2)
  for _ in 0..3 { played.add(:drawn, model.any_game(edit rng, 0)) }
  packed = batch_of(played)
  wanted = Shape(drawing.parse(drawings[rng.below(drawings.size)]), true)
  shape: ProofOnly<Shape> = proof_only(wanted)
  bands = screen.bands_of(wanted)
  var layers: screen.Layers = [0; 4 * cell_count], events = Events.new(), replayer = Replayer.new()
  var kept = List.filled(bands.size, [u64(0); band_size])
  _ = screen.screen(wanted, bands, packed.group(0).masks(), packed.size(), edit layers, edit kept)
  events.unpack(packed.group(0))

  // An earlier group may have left any times behind.
  var thinned = copy kept, times = Times.new()
  times.first.fill(u8(rng.below(256)))
  Sieve(wanted, bands, :always).thin_out(shape, proof_only(bands), events, edit times, edit thinned)
  [before, after] = [kept, thinned].map(left => {
    var hits = List<Hit>()
    replayer.run(shape, Plan(wanted), Places(wanted), events, bands, left, hit => hits.push(hit))
    hits.sorted_by(hit => (hit.lane, hit.place))
  }) else panic("there are two")

  expect after == before
  expect wanted.drawing.marks.size != 9 or thinned != kept
}
