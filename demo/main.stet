// A shop's orders are archived in a batch for each day. This finds the days on which a customer
// bought something, while opening only a few of them.
import bloomtree { Index, Shape, Summary }

const day_count = 1000

// This stands in for reading a batch, which is the slow thing that the index saves. Each customer
// comes on up to three days, a week apart.
fn customers_on(day: Int) -> List<Text> {
  List.filled_by(60, nth => "customer-{20 * (day + 7 * (nth % 3)) + nth / 3}@example.com")
}

fn index_archive(shape: Shape) -> Index {
  var index = Index.new(shape)
  for day in 0..day_count { index.put("{day}", customers_on(day)) }
  index
}

fn look_up(index: Index, customer: Str) {
  candidates = index.candidates(customer)

  // A candidate may turn out not to have the key, so each one is opened to make sure.
  days = candidates.filter(
    name => customers_on(name.to_int() else panic("a name is a day")).has(customer)
  )
  Console.print(
    "{customer}: tested {index.lookup_cost(customer)} summaries, "
      + "opened {candidates.size} of {index.size()} batches, found on days {days}"
  )
}

fn main() {
  // Filters are sized for many batches' keys, since each branch has to hold all that's below it.
  var index = index_archive(Shape.for_keys(2000))
  look_up(index, "customer-4321@example.com")
  look_up(index, "customer-4321@example.org")

  Console.print("\nOnce day 209 has been deleted:")
  index.remove("209")
  look_up(index, "customer-4321@example.com")

  // A summary can be stored beside its batch, and registered later without reading any keys.
  saved = Summary.of(index.shape(), customers_on(209)).to_bytes()
  index.put_summary("209", Summary.from_bytes(index.shape(), saved))
  Console.print("\nOnce it's back, from a summary of {saved.size} bytes:")
  look_up(index, "customer-4321@example.com")

  Console.print("\n{index.report()}")
}
