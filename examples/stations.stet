// Reconciles two inventories of a million records over the simulated radio, and prints the cost.
// Each argument is a number of differences to try.

import random
import reconcile { Inventory }
import ../radio { Radio, Weather }

pub const record_size = 32
const inventory_size = 1_000_000
const bits_per_second = 9600

pub type Differences = Int where 0 <= it <= 2 * inventory_size

// Two inventories, and the records that only one of them has.
pub data Stations {
  north: Inventory<record_size>,
  south: Inventory<record_size>,
  only_north: Inventory<record_size>,
  only_south: Inventory<record_size>,
}

pub fn Stations.differing_by(differences: Differences) -> Stations {
  var rng = random.new(differences)
  var records = List.filled_by(inventory_size + differences / 2, crate)
  rng.shuffle(edit records)
  south_start = differences - differences / 2
  Stations {
    north: Inventory.of(copy records[..inventory_size]),
    south: Inventory.of(copy records[south_start..]),
    only_north: Inventory.of(copy records[..south_start]),
    only_south: Inventory.of(copy records[inventory_size..]),
  }
}

fn crate(serial: Int) -> [u8; record_size] {
  var record = [u8(0); record_size]
  record[..].copy_from("crate {serial.zero_pad(7)} of dried apricots.")
  record
}

fn print_row(cells: [Text]) {
  Console.print(cells.map(cell => cell.pad_start(13)).join(""))
}

fn try_out(differences: Differences, sky: Str, weather: Weather) {
  stations = Stations.differing_by(differences)
  var radio = Radio.new(weather, seed: u64(differences))
  start = Clock.monotonic()
  outcome = radio.reconcile(stations.north, stations.south, exchange: 1)
  computing = Clock.monotonic() - start
  found = outcome.initiator.missing_here.size() + outcome.initiator.missing_there.size()
  print_row([
    found.with_commas(),
    sky,
    "{outcome.stalls}",
    "{outcome.refusals}",
    radio.bytes_sent.with_commas(),
    "{(radio.bytes_sent * 8 / bits_per_second).with_commas()} s",
    "{computing.float_seconds().to_fixed(2)} s",
  ])
}

fn parse_differences(number: Int?) -> Differences? { Differences.of(try number) }

fn main() -> u8 {
  var counts = List<Differences>()
  for argument in Env.args() {
    count = parse_differences(argument.to_int()) else {
      Log.line("each argument is a number of differences, from 0 to {2 * inventory_size}")
      return 2
    }

    counts.push(count)
  }

  if counts.is_empty() { counts = [0, 10, 100, 1000, 10_000, 100_000] }
  print_row(["differences", "weather", "stalls", "refused", "bytes", "on the air", "computing"])
  for count in counts {
    try_out(count, "clear", Weather {})
    try_out(count, "storm", Weather { loss: 0.15, garbling: 0.15, echo: 0.3 })
  }

  0
}
