// Times an archive whose batches all span the same dates, and lose their oldest day each night.
// Its arguments are the days in a batch, the keys in a day, the shape's n and the part size.
import bloomtree { Count, Index, Shape, Summary }
import random
import splitmix
import ./timing { time }

const batch_count = 5000
const lookup_count = 500

type BadArguments {}

BadArguments is Shown {
  fn text(self) -> Text { "usage: expiry DAYS KEYS_PER_DAY SHAPE_KEYS PART_SIZE" }
}

fn date(day: Int) -> Text { "2026-{day.zero_pad(3)}" }

fn main() {
  numbers = Env.args().filter_map(argument => Count.of(try argument.to_int()))
  [days, keys_per_day, shape_keys, part_size] = numbers else fail BadArguments {}

  var index = Index.new(Shape.for_keys(shape_keys)), registering = 0s
  var rng = random.new(1), wanted = List<Text>()
  for batch in 0..batch_count {
    keys = List.filled_by(days * keys_per_day, nth => {
      id = splitmix.mix(u64(batch * days * keys_per_day + nth))
      "{date(nth / keys_per_day)}/{id.hex(16)}"
    })

    if batch % (batch_count / lookup_count) == 0 { wanted.push(keys[rng.below(keys.size)]) }
    summary = Summary.of(index.shape(), keys, part_size)
    start = Clock.monotonic()
    index.put_summary("{batch}", summary)
    registering += Clock.monotonic() - start
  }

  var found = 0, dropped = 0
  looking = time(() => for key in wanted { found += index.candidates(key).size })
  expiring = time(
    () => for batch in 0..batch_count {
      dropped += index.expire("{batch}", date(1)) else panic("each batch was registered")
    }
  )

  Console.print(
    "registering {batch_count} summaries takes {registering}, a lookup {looking / lookup_count} "
      + "with {(F64(found) / F64(lookup_count)).to_fixed(1)} candidates, "
      + "and a night's expiry {expiring} to drop {dropped} parts"
  )
}
