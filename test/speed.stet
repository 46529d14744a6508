// Times archives whose batches have many parts, in a built program.
import bloomtree { Index, Shape, Summary }
import ../bench/timing { time }
import ./checks { ensure }

fn check_nightly_expiry() {
  var index = Index.new(Shape.for_keys(10), part_size: 5)
  for batch in 0..2000 {
    keys = List.filled_by(360 * 5, n => "2026-{(1 + n / 5).zero_pad(3)}/{n % 5}-{batch}")
    index.put("b{batch}", keys)
  }

  took = time(
    () => for batch in 0..2000 {
      ensure(index.expire("b{batch}", "2026-002") == 1, "each batch drops its first day")
    }
  )

  Console.print("a night's expiry took {took}")
  ensure(took < 5s, "a night's expiry takes under 5 s")
  ensure(index.candidates("2026-001/0-7").is_empty(), "the first day is gone")
  ensure(index.candidates("2026-002/0-7").has("b7"), "the second day stays")
}

fn key_of(n: Int) -> Text { "k{n.zero_pad(7)}" }

// The two indexes take turns, so that a busy machine slows both alike.
fn check_either_order(even_keys: [Text]) {
  var first = Index.new(Shape.for_keys(10), part_size: 10), last = copy first
  var big_first = time(() => first.put("big", even_keys)), big_last = 0s
  for batch in 0..20_000 {
    keys = List.filled_by(5, nth => key_of(2 * ((5 * batch + nth) * 618_033 % 1_000_000) + 1))
    big_first += time(() => first.put("s{batch}", keys))
    big_last += time(() => last.put("s{batch}", keys))
  }

  big_last += time(() => last.put("big", even_keys))
  Console.print("registering took {big_first} with big first, and {big_last} with big last")
  ensure(big_first <= big_last * 2, "big first takes at most twice as long")
  ensure(first.candidates("k0000001") == ["s0"], "just its holder is found, with big first")
  ensure(last.candidates("k0000001") == ["s0"], "just its holder is found, with big last")
}

fn check_lookups(even_keys: [Text]) {
  var index = Index.new(Shape.for_keys(10), part_size: 10)
  index.put("big", even_keys)
  look_up_each(index, even_keys)

  saved = (index.summary("big") else panic("it was just registered")).to_bytes()
  index.put_summary("big", Summary.from_bytes(index.shape(), saved))
  look_up_each(index, even_keys)

  ensure(index.expire("big", "k1000000") == 50_000, "half of the parts expire")
  look_up_each(index, even_keys[500_000..])
}

fn look_up_each(index: Index, keys: [Text]) {
  start = Clock.monotonic()
  for key in keys {
    ensure(index.candidates(key) == ["big"], "each key is found")
    ensure(Clock.monotonic() - start < 10s, "the lookups take under 10 s in all")
  }

  Console.print("{keys.size} lookups took {Clock.monotonic() - start}")
}

fn main() {
  even_keys = List.filled_by(1_000_000, n => key_of(2 * n))
  check_nightly_expiry()
  check_lookups(even_keys)
  check_either_order(even_keys)
}
