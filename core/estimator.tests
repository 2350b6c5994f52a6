import ../tests/numbered { record_list }

// Each side has half of the differences, and they have 500 records in common.
fn estimate(seed: u64, differences: Int) -> Estimate {
  half = differences / 2
  Estimator.of(seed, record_list<8>(0, half + 499)).compare(record_list<8>(half, differences + 499))
}

test "equal inventories have no differences, whatever the seed" (seed: u64) {
  expect estimate(seed, 0) == Estimate { differences: 0, is_sampled: false }
}

test "a few differences are counted exactly" {
  count = each(1, 2, 7, 40)
  expect estimate(1, count) == Estimate { differences: u32(count), is_sampled: false }
}

test "many differences are estimated closely, and without bias" {
  count = each(300, 2000, 10_000)
  ratios = List.filled_by(20, seed => F64(estimate(u64(seed), count).differences) / F64(count))
  expect ratios.all(ratio => 0.5 < ratio < 1.6)
  expect 0.9 < ratios.sum() / 20.0 < 1.1
}

test "a stall in the last stratum isn't taken for no differences" {
  var estimator = Estimator.of(1, List<[u8; 8]>())
  estimator.strata[strata_count - 1].cells[0].check = 2
  expect estimator.compare(List<[u8; 8]>()).differences > 1_000_000
}

test "a difference in any one byte of a long record is counted" {
  zeros = [u8(0); 301]
  estimator = Estimator.of(1, [zeros])
  for at in 0..301 {
    var record = zeros
    record[at] = 1
    expect estimator.compare([record]) == Estimate { differences: 2, is_sampled: false }
  }
}
