// Times the index on archives of several kinds, beside a scan of every batch's summary. It also
// checks that the two agree.
import bloomtree { Index, Shape, Summary }
import random
import splitmix
import ./timing { time }

const batch_count = 5000
const keys_per_batch = 2000
const lookup_count = 2000

// - In `ranges`, each batch has a stretch of keys to itself, so only the bounds matter.
// - In `topics`, each batch has half of the keys of one of 250 topics, so only the filters matter.
// - In `scattered`, no two batches have anything in common, which is the worst case.
type Archive = ranges | topics | scattered

fn key_of(archive: Archive, batch: Int, nth: Int) -> Text {
  serial = batch * keys_per_batch + nth
  match archive {
    :ranges => "order-{serial.zero_pad(10)}"
    :topics =>
      scrambled(batch % 250 * 2 * keys_per_batch + 2 * nth + Int(splitmix.mix(u64(serial)) & 1))
    :scattered => scrambled(serial)
  }
}

fn scrambled(n: Int) -> Text { splitmix.mix(u64(n)).hex(16) }

fn measure(archive: Archive) {
  var rng = random.new(1), batches = List.filled_by(batch_count, n => n)
  rng.shuffle(edit batches)

  var index = Index.new(Shape.for_keys(50_000)), putting = 0s
  for batch in batches {
    keys = List.filled_by(keys_per_batch, nth => key_of(archive, batch, nth))
    putting += time(() => index.put("{batch}", keys))
  }

  wanted = List.filled_by(
    lookup_count,
    _ => key_of(archive, rng.below(batch_count), rng.below(keys_per_batch)),
  )
  var found = List<List<Text>>(), scanned = List<List<Text>>()
  looking = time(() => for key in wanted { found.push(index.candidates(key)) })
  scanning = time_scans(index, wanted, edit scanned)
  if found != scanned { panic("the tree and the scan disagree") }

  tested = wanted.sum(key => index.lookup_cost(key)) / lookup_count
  removing = time(() => for batch in batches { index.remove("{batch}") })
  Console.print(
    "{archive}: a lookup tests {tested} summaries in {looking / lookup_count}, "
      + "a scan takes {scanning / lookup_count}, a put {putting / batch_count} "
      + "and a removal {removing / batch_count}"
  )
}

fn time_scans(index: Index, keys: [Text], edit scanned: List<List<Text>>) -> Duration {
  names = index.names()
  summaries: List<read Summary> =
    names.map(name => index.summary(name) else panic("it was just named"))
  time(
    () => for key in keys {
      var matches = List<Text>()
      for at, summary in summaries {
        if summary.may_hold(key) { matches.push(names[at]) }
      }

      scanned.push(matches)
    }
  )
}

fn main() {
  Console.print("{batch_count} batches of {keys_per_batch} keys, registered in a random order")
  for archive in Archive.all { measure(archive) }
}
