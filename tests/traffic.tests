// What an exchange costs beyond its estimator, whichever station lacks the records.

import reconcile { Inventory }
import splitmix
import ../radio { Radio }
import ./lacked { Lacked }
import ./numbered { record_of }

const estimator_bytes = 12_837

// The records that only the initiator has, and that only the responder has.
data Split { north: Size, south: Size }

fn splits_of(differences: Size) -> List<Split> {
  [0, differences / 2, differences].map(north => Split { north, south: differences - north })
}

// The records sort in no relation to their numbers, so the differences are spread among the rest.
fn scattered(first: Int, count: Size) -> Inventory<32> {
  Inventory.of(List.filled_by(count, i => record_of<32>(splitmix.mix(u64(first + i)))))
}

fn mean_traffic(common: Size, split: Split, exchanges: Size) -> Int {
  (only_north, only_south) = (scattered(0, split.north), scattered(100_000, split.south))
  both = scattered(200_000, common)
  (north, south) = (both.union(only_north), both.union(only_south))
  lacked = Lacked { by_north: only_south, by_south: only_north }
  var radio = Radio.new()
  for exchange in 0..exchanges {
    expect lacked.is_told_in(radio.reconcile(north, south, u64(exchange)))
  }

  radio.bytes_sent / exchanges - estimator_bytes
}

// Each difference takes up to two cells of 36 bytes. Then the report has the records that the
// responder lacks, and only points at the others.
test "traffic follows the differences, even if one station lacks them all" {
  split = each(splits_of(1) + splits_of(10) + splits_of(100) + splits_of(500))
  differences = split.north + split.south
  budget = 600 + 72 * differences + 32 * split.north + 2 * split.south

  // A stall more than doubles the cost, so it takes many exchanges to see the mean. There's enough
  // in common that a table is always smaller than the records.
  exchanges = if differences <= 10 { 160 } else { 40 }
  expect mean_traffic(100 + 3 * differences, split, exchanges) <= budget
}

test "holding more in common costs nothing but a second byte for each gap" {
  split = each(splits_of(10) + splits_of(200))
  extra = mean_traffic(20_000, split, exchanges: 1) - mean_traffic(1000, split, exchanges: 1)
  expect 0 <= extra <= split.south
}

test "if there's nothing in common, each record is sent just once" {
  split = each(splits_of(10) + splits_of(3000))
  expect mean_traffic(0, split, exchanges: 2) <= 213 + 32 * split.north + 33 * split.south
}
