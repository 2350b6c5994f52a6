// Whole messages, and their bytes. Fixed-size numbers are little-endian, and varints are LEB128.
// The version and the checksum are envelope.stet's.
//
//   1 byte    the format's version
//   1 byte    the sender: 0 for north, and 1 for south
//   varint    the size of a record
//   8 bytes   the exchange's number
//   8 bytes   the initiator's nonce
//   1 byte    1 if the responder's nonce follows (8 bytes), or else 0
//   1 byte    the kind of body
//   the body
//   8 bytes   the CRC-64 of all that came before
//
//   1 estimator   the seed (8 bytes), and each stratum's cells
//   2 cells       the attempt (varint), the digest, the seed (8 bytes), the width (varint), the cells
//   3 everything  the digest, and the records
//   4 retry       the attempt that's wanted (varint)
//   5 report      the digest, the digest in the table that was decoded, the records, the number of
//                 gaps (varint), and a varint for each
//   6 receipt     nothing
//   7 too low     the last number that the responder served (8 bytes)
//   8 changed     nothing
//   9 forgotten   nothing
//
// A cell is its sum and then its check (4 bytes). Records follow their number, which is a varint.

must not panic

import cursor { Cursor }
import leb128
import ./envelope { Layout }
import ./estimator { Estimator }
import ./exchange { Exchange }
import ./iblt { Cell, Table }
import ./inventory { Digest, Inventory }
import ./refusal { Refusal }
import ./report { Report }
import ./station { Station }

pub data Message<n> { sender: Station, exchange: Exchange, body: Body<n> }

// The first table is attempt 0. A digest is of the sender's whole inventory.
pub type Body<n> =
  | estimator(Estimator)
  | cells(attempt: u64, digest: Digest, contents: Table<n>)
  | everything(digest: Digest, records: Inventory<n>)
  | retry(attempt: u64)
  | report(Report<n>)
  | receipt
  | too_low(last: u64)
  | changed
  | forgotten

// The byte that each kind of body begins with. The spec functions below spell these numbers out for
// themselves, so that one slip can't change both.
table Kind   | code: u8 {
  estimator  | 1
  cells      | 2
  everything | 3
  retry      | 4
  report     | 5
  receipt    | 6
  too_low    | 7
  changed    | 8
  forgotten  | 9
}

// Returns the digest of the sender's inventory, if the message has one.
pub spec fn Message.digest(self) -> Digest? { digest_of(@body) }

pub spec fn digest_of<n>(body: Body<n>) -> Digest? {
  match body {
    :cells(_, digest, _) | :everything(digest, _) => digest
    :report(findings) => findings.digest
    :estimator(_) | :retry(_) | :receipt | :too_low(_) | :changed | :forgotten => none
  }
}

spec fn is_short<n>(body: Body<n>) -> Bool {
  body is :receipt | :too_low(_) | :changed | :forgotten
}

// Whether the bytes name this station as their sender.
pub spec fn is_from(bytes: [u8], station: Station) -> Bool {
  bytes.size > 1 and bytes[1] == Int(station)
}

// Whether the bytes have this digest where the format puts one, or are of a kind that has none.
pub spec fn carries(bytes: [u8], digest: Digest?) -> Bool {
  opaque
  bytes.size >= 8 and body_carries(after_exchange(from_exchange(bytes)), digest)
}

// Returns the exchange that the bytes name.
pub spec fn exchange_of(bytes: [u8]) -> Exchange? {
  opaque
  exchange_at(from_exchange(bytes))
}

spec fn exchange_at(bytes: [u8]) -> Exchange? {
  number = try bytes.le64(0)
  initiator_nonce = try bytes.le64(8)
  if bytes.get(16) != some(1) { return Exchange { number, initiator_nonce } }
  Exchange { number, initiator_nonce, responder_nonce: try bytes.le64(17) }
}

// Whether the bytes are a receipt.
pub spec fn is_receipt(bytes: [u8]) -> Bool {
  opaque
  after_exchange(from_exchange(bytes)).first() == some(6)
}

// Returns the bytes that are where a report has its basis.
pub spec fn basis_of(bytes: [u8]) -> [u8] {
  opaque
  basis_in(after_exchange(from_exchange(bytes)))
}

spec fn basis_in(body: [u8]) -> [u8] { after(body, 33).first_items(32) }

spec fn from_exchange(bytes: [u8]) -> [u8] {
  after_varint(after(bytes[..max(bytes.size - 8, 0)], 2))
}

spec fn body_carries(body: [u8], digest: Digest?) -> Bool {
  rest = after(body, 1)
  match body.first() else 0 {
    2 => digest is some(bytes) and bytes[..].is_prefix_of(after_varint(rest))  // Cells.
    3 | 5 => digest is some(bytes) and bytes[..].is_prefix_of(rest)  // Everything, or a report.
    else => digest is none
  }
}

spec fn after(bytes: [u8], count: Int) -> [u8] { bytes[count.clamp(0, bytes.size)..] }

spec fn after_varint(bytes: [u8]) -> [u8] { after(bytes, leb128.end(bytes, 0)) }

spec fn after_exchange(bytes: [u8]) -> [u8] {
  after(bytes, if bytes.get(16) == some(1) { 25 } else { 17 })
}

// A message carries just one digest, so the one that's read is the one that was written.
pub proof fn carries_one(bytes: [u8], a: Digest?, b: Digest?) {
  claim if carries(bytes, a) and carries(bytes, b) { a == b }
}

pub fn encode<n>(message: Message<n>) -> List<u8> {
  claim is_from(result, message.sender)
  claim carries(result, message.digest())
  claim exchange_of(result) == message.exchange
  claim is_receipt(result) == (message.body is :receipt)
  claim if message.body is :report(findings) { basis_of(result) == findings.basis[..] }
  claim if is_short(message.body) { result.size <= 100 }

  var out: List<u8> = [Layout.whole.version, u8(Int(message.sender))]
  leb128.put(edit out, u64(n))
  put_exchange(edit out, message.exchange)
  put_body(edit out, message.body)
  envelope.seal(edit out)
  out
}

fn put_exchange(edit out: List<u8>, exchange: Exchange) {
  out.put_le64(exchange.number)
  out.put_le64(exchange.initiator_nonce)
  out.push(if exchange.responder_nonce is none { 0 } else { 1 })
  if exchange.responder_nonce is some(nonce) { out.put_le64(nonce) }
}

fn put_body<n>(edit out: List<u8>, body: Body<n>) {
  claim (old out).is_prefix_of(out) and body_carries(out[old out.size..], digest_of(body))
  claim out.size > old out.size and (out[old out.size] == 6) == (body is :receipt)
  claim if body is :report(findings) { basis_in(out[old out.size..]) == findings.basis[..] }
  claim if is_short(body) { out.size <= old out.size + 9 }

  match body {
    :estimator(sketch) => {
      out.push(Kind.estimator.code)
      out.put_le64(sketch.seed)
      for stratum in sketch.strata { put_cells(edit out, stratum.cells) }
    }
    :cells(attempt, digest, contents) => {
      out.push(Kind.cells.code)
      leb128.put(edit out, attempt)
      out.extend(digest)
      out.put_le64(contents.seed)
      leb128.put(edit out, u64(contents.cells.size / iblt.bands))
      put_cells(edit out, contents.cells)
    }
    :everything(digest, records) => {
      out.push(Kind.everything.code)
      out.extend(digest)
      put_records(edit out, records)
    }
    :retry(attempt) => {
      out.push(Kind.retry.code)
      leb128.put(edit out, attempt)
    }
    :report(findings) => {
      out.push(Kind.report.code)
      out.extend(findings.digest)
      out.extend(findings.basis)
      put_records(edit out, findings.records)
      leb128.put(edit out, u64(findings.gaps.size))
      for gap in findings.gaps { leb128.put(edit out, gap) }
    }
    :receipt => out.push(Kind.receipt.code)
    :too_low(last) => {
      out.push(Kind.too_low.code)
      out.put_le64(last)
    }
    :changed => out.push(Kind.changed.code)
    :forgotten => out.push(Kind.forgotten.code)
  }
}

fn put_cells<n>(edit out: List<u8>, cells: [Cell<n>]) {
  claim (old out).is_prefix_of(out)

  for cell in cells {
    out.extend(cell.sum)
    out.put_le32(cell.check)
  }
}

fn put_records<n>(edit out: List<u8>, records: Inventory<n>) {
  claim (old out).is_prefix_of(out)

  leb128.put(edit out, u64(records.size()))
  for record in records.records { out.extend(record) }
}

// Lists grow as their items are read, so a false count can't claim memory.
pub fn decode<n>(bytes: [u8]) -> Message<n> fails Refusal {
  require n > 0

  claim if not envelope.is_intact(bytes) { fails Refusal.garbled }
  claim if succeeds { is_from(bytes, result.sender) }
  claim if succeeds { carries(bytes, result.digest()) }
  claim if succeeds { exchange_of(bytes) == result.exchange }
  claim if succeeds { is_receipt(bytes) == (result.body is :receipt) }
  claim if succeeds and result.body is :report(findings) { basis_of(bytes) == findings.basis[..] }

  var input = cursor.new(envelope.unseal(bytes))
  message = read_message<n>(edit input) catch cursor.Error(_) { fail Refusal.malformed }
  if not input.is_at_end() { fail :malformed }
  message
}

fn read_message<n>(edit input: Cursor) -> Message<n> {
  envelope.read_version(edit input, :whole)
  sender = Station.all.get(input.u8()) else fail Refusal.malformed
  record_size = input.varint_size()
  if record_size != n { fail Refusal.other_record_size(record_size) }
  Message { sender, exchange: read_exchange(edit input), body: read_body<n>(edit input) }
}

fn read_exchange(edit input: Cursor) -> Exchange {
  number = input.le64()
  initiator_nonce = input.le64()
  match input.u8() {
    0 => Exchange { number, initiator_nonce }
    1 => Exchange { number, initiator_nonce, responder_nonce: input.le64() }
    else => fail Refusal.malformed
  }
}

fn read_body<n>(edit input: Cursor) -> Body<n> {
  claim if succeeds { body_carries(old input.rest, digest_of(result)) }
  claim if succeeds { (old input.rest.first() == some(6)) == (result is :receipt) }
  claim if succeeds and result is :report(findings) {
    basis_in(old input.rest) == findings.basis[..]
  }

  code = input.u8()
  kind = Kind.all.first_where(known => known.code == code) else fail Refusal.malformed
  match kind {
    :estimator => :estimator(read_estimator(edit input))
    :cells => {
      attempt = input.varint()
      digest = read_array<32>(edit input)
      seed = input.le64()
      width = input.varint_size()
      if width == 0 { fail Refusal.malformed }
      :cells(attempt, digest, read_table<n>(edit input, seed, width))
    }
    :everything => :everything(read_array<32>(edit input), read_records<n>(edit input))
    :retry => :retry(input.varint())
    :report => :report(read_report<n>(edit input))
    :receipt => :receipt
    :too_low => :too_low(input.le64())
    :changed => :changed
    :forgotten => :forgotten
  }
}

fn read_estimator(edit input: Cursor) -> Estimator {
  seed = input.le64()
  var strata = List<estimator.Stratum>()
  for _ in 0..estimator.strata_count {
    strata.push(read_table<estimator.fingerprint_size>(edit input, seed, estimator.stratum_width))
  }

  Estimator { seed, strata }
}

fn read_table<n>(edit input: Cursor, seed: u64, width: Size) -> Table<n> {
  require width > 0

  claim if succeeds { result.cells.size == iblt.bands * width }

  var cells = List<Cell<n>>()
  for _ in 0..iblt.bands * width {
    cells.push(Cell { sum: read_array<n>(edit input), check: input.le32() })
  }

  Table { seed, cells }
}

fn read_report<n>(edit input: Cursor) -> Report<n> {
  digest = read_array<32>(edit input)
  basis = read_array<32>(edit input)
  records = read_records<n>(edit input)
  var gaps = List<u64>()
  for _ in 0..input.varint_size() { gaps.push(input.varint()) }
  Report { digest, basis, records, gaps }
}

fn read_records<n>(edit input: Cursor) -> Inventory<n> {
  var records = List<[u8; n]>()
  for _ in 0..input.varint_size() { records.push(read_array<n>(edit input)) }
  Inventory.of(records)
}

fn read_array<n>(edit input: Cursor) -> [u8; n] {
  claim if succeeds { old input.rest == result[..] + input.rest }

  var array = [u8(0); n]
  array[..].copy_from(input.bytes(n))
  array
}
