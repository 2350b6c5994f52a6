// A plain version of the first two messages, which shares no code with the package. Stations have
// to agree on the hashes and seeds as they do on the layout, so if this has to change, so does the
// format's version.

import crc
import leb128
import reconcile { Initiator, Inventory, Responder }
import sha256
import siphash
import splitmix

const record_size = 130

fn hash(seed: u64, bytes: [u8]) -> u64 { siphash.siphash13([0; 16], seed, bytes) }

fn cells_of(items: [List<u8>], item_size: Size, seed: u64, width: Size) -> List<u8> {
  cell_size = item_size + 4
  var bytes = List.filled(4 * width * cell_size, u8(0))
  for item in items {
    var state = hash(seed, item)
    cell = concat([item, (u32(state >> 32) | 1).le_bytes()])
    for band in 0..4 {
      column = Int((i128(splitmix.next(edit state)) * width) >> 64)
      for k, byte in cell { bytes[(band * width + column) * cell_size + k] ^= byte }
    }
  }

  bytes
}

fn whole_message(sender: u8, exchange: u64, nonces: [u8], body: [u8]) -> List<u8> {
  bytes = concat([[3, sender, 0x82, 0x01], exchange.le_bytes(), nonces, body])
  concat([bytes, crc.crc64(0, bytes).le_bytes()])
}

fn plain_estimator(records: [List<u8>], exchange: u64, north: u64) -> List<u8> {
  seed = splitmix.mix(north) ^ exchange
  var body = concat([[1], seed.le_bytes()])
  hashes = records.map(record => hash(seed, record))
  for level in 0..20 {
    sample = hashes.filter(hashed => min(hashed.trailing_zeros(), 19) == level)
    body.extend(cells_of(sample.map(hashed => copy hashed.le_bytes()[4..]), 4, seed, 20))
  }

  whole_message(0, exchange, concat([north.le_bytes(), [0]]), body)
}

fn plain_table(
  records: [List<u8>],
  exchange: u64,
  north: u64,
  south: u64,
  width: Size,
) -> List<u8> {
  seed = splitmix.mix(splitmix.mix(north) ^ exchange)
  sizes = concat([u64(record_size).le_bytes(), u64(records.size).le_bytes()])
  digest = sha256.sha256(sizes + records.sorted().join([]))
  var body = concat([[2, 0], digest, seed.le_bytes()])
  leb128.put(edit body, u64(width))
  nonces = concat([north.le_bytes(), [1], south.le_bytes()])
  whole_message(1, exchange, nonces, body + cells_of(records, record_size, seed, width))
}

test "the estimator and the first table are the plain version's, byte for byte" (
  exchange: u64,
  north: u64,
  south: u64,
  seed: u64,
) {
  var state = seed
  arrays = List.filled_by(100, _ => {
    var record = [u8(0); record_size]
    for edit byte in record { byte = u8.wrap(splitmix.next(edit state)) }
    record
  })

  records = arrays.map(record => copy record[..])
  request = Initiator.new(
    :north,
    Inventory.of(copy arrays[3..]),
    exchange,
    north.le_bytes(),
  ).request else []
  expect request == plain_estimator(records[3..], exchange, north)

  var responder = Responder.new(:south, south.le_bytes())
  reply = responder.receive(Inventory.of(arrays), request)
  width = reply.message[71]  // The responder is free to choose this.
  expect reply.message == plain_table(records, exchange, north, south, width)
}
