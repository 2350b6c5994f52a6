// Prints what an exchange in frames costs as the radio gets noisier. Each row is the median of nine
// exchanges, between inventories of 10,000 records that have 1,000 differences.

import reconcile { Inventory }
import ../radio { Radio, Weather }

fn crates(first: Int, last: Int) -> Inventory<32> {
  Inventory.of(List.filled_by(last - first + 1, i => {
    var record = [u8(0); 32]
    record[24..].copy_from(u64(first + i).be_bytes())
    record
  }))
}

fn print_row(cells: [Text]) {
  Console.print(cells.map(cell => cell.pad_start(13)).join(""))
}

fn main() {
  (north, south) = (crates(1, 10_000), crates(501, 10_500))
  print_row(["bad bits", "frame size", "bytes", "turns"])
  for bit_flip in [0.0, 0.000_01, 0.0001, 0.001] {
    for size in [64, 128, 256] {
      var bytes = List<Int>(), turns = List<Int>()
      for seed in 0..9 {
        var radio = Radio.new(Weather { bit_flip }, u64(seed))
        _ = radio.reconcile_in_frames(north, south, 1, size, size)
        bytes.push(radio.bytes_sent)
        turns.push(radio.turns)
      }

      print_row([
        bit_flip.to_fixed(5),
        "{size}",
        bytes.sorted()[4].with_commas(),
        "{turns.sorted()[4]}",
      ])
    }
  }
}
