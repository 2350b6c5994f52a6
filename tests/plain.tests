// A plain version of the first two messages, which shares no code with the package. Stations have
// to agree on the hashes and seeds as they do on the layout, so if this has to change, so does the
// format's version.

import crc
import leb128
import reconcile { Initiator, Inventory, Responder }
import sha256
import siphash
import splitmix

const record_size = 130

fn hash(seed: u64, bytes: [u8]) -> u64 { siphash.siphash13([0; 16], seed, bytes) }

fn cells_of(items: [List<u8>], item_size: Size, seed: u64, width: Size) -> List<u8> {
  cell_size = item_size + 4
  var bytes = List.filled(4 * width * cell_size, u8(0))
  for item in items {
    var state = hash(seed, item)
    cell = concat([item, (u32(state >> 32) | 1).le_bytes()])
    for band in 0..4 {
      column = Int((i128(splitmix.next(edit state)) * width) >> 64)
      for k, byte in cell { bytes[(band * width + column) * cell_size + k] ^= byte }
    }
  }

  bytes
}

fn framed(sender: u8, exchange: u64, body: [u8]) -> List<u8> {
  bytes = concat([[2, sender, 0x82, 0x01], exchange.le_bytes(), body])
  concat([bytes, crc.crc64(0, bytes).le_bytes()])
}

fn plain_estimator(records: [List<u8>], exchange: u64) -> List<u8> {
  var body = concat([[1], exchange.le_bytes()])
  hashes = records.map(record => hash(exchange, record))
  for level in 0..20 {
    sample = hashes.filter(hashed => min(hashed.trailing_zeros(), 19) == level)
    body.extend(cells_of(sample.map(hashed => copy hashed.le_bytes()[4..]), 4, exchange, 20))
  }

  framed(0, exchange, body)
}

fn plain_table(records: [List<u8>], exchange: u64, width: Size) -> List<u8> {
  seed = splitmix.mix(exchange)
  sizes = concat([u64(record_size).le_bytes(), u64(records.size).le_bytes()])
  digest = sha256.sha256(sizes + records.sorted().join([]))
  var body = concat([[2, 0], digest, seed.le_bytes()])
  leb128.put(edit body, u64(width))
  framed(1, exchange, body + cells_of(records, record_size, seed, width))
}

test "the estimator and the first table are the plain version's, byte for byte" (
  exchange: u64,
  seed: u64,
) {
  var state = seed
  arrays = List.filled_by(100, _ => {
    var record = [u8(0); record_size]
    for edit byte in record { byte = u8.wrap(splitmix.next(edit state)) }
    record
  })

  records = arrays.map(record => copy record[..])
  request = Initiator.new(:north, Inventory.of(copy arrays[3..]), exchange).request else []
  expect request == plain_estimator(records[3..], exchange)

  var responder = Responder.new(:south)
  reply = responder.receive(Inventory.of(arrays), request)
  width = reply.message[54]  // The responder is free to choose this.
  expect reply.message == plain_table(records, exchange, width)
}
