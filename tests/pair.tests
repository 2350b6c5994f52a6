// Two stations, and a record of all that they've said and been told. North starts each exchange.

import reconcile { Initiator, Inventory, Obstacle, Responder, Station }
import ./lacked { Lacked }
import ./numbered { no_records, recounted, records }
import ./told { Told, nonce }

// `exchange` is the position in `told` of the exchange that the message was made for, whatever its
// number was. `restarts` is how often south had restarted by then, and `inventory` is what the
// sender held.
pub data Sent {
  sender: Station,
  bytes: List<u8>,
  exchange: Size,
  restarts: Size,
  inventory: Inventory<8>,
}

pub data Pair {
  north: Inventory<8> = records(1, 200),
  south: Inventory<8> = records(1, 201),
  initiator: Initiator? = none,
  responder: Responder = Responder.new(:south, nonce(0)),
  restarts: Size = 0,
  sent: List<Sent> = [],
  told: List<Told<8>> = [],
}

pub fn Pair.start(edit self, number: u64) {
  @initiator = Initiator.new(:north, @north, number, nonce(@told.size))
  @told.push(Told {})
}

pub fn Pair.restart_south(edit self, saved: u64?) {
  @restarts += 1
  @responder = Responder.new(:south, nonce(@restarts), saved)
}

pub fn Pair.current(self) -> Size { @told.size - 1 }

pub fn Pair.now(self) -> Told<8> { @told[@current()] }

pub fn Pair.has_request(self) -> Bool { @initiator?.request is not none }

// North sends its request, which nobody has heard yet.
pub fn Pair.ask(edit self) -> Sent {
  @send(:north, @initiator?.request else panic("there's no request"), @current())
}

fn Pair.send(edit self, sender: Station, bytes: [u8], exchange: Size) -> Sent {
  inventory = if sender == :north { @north } else { @south }
  message = Sent { sender, bytes, exchange, restarts: @restarts, inventory }
  @sent.push(message)
  message
}

// Returns south's answer, which nobody has heard yet.
pub fn Pair.south_hears(edit self, message: Sent) -> Sent? {
  reply = @responder.receive(@south, message.bytes) catch _ { return none }
  if reply.difference is some(found) { @told[message.exchange].south.push(found) }
  @send(:south, reply.message, message.exchange)
}

// Returns whether north acted on it.
pub fn Pair.north_hears(edit self, message: Sent) -> Bool {
  edit initiator = @initiator else panic("north hasn't started an exchange")
  progress = initiator.receive(@north, message.bytes) catch _ { return false }
  @told[@told.size - 1].add(progress)
  true
}

// North's request is heard, and so is the answer.
pub fn Pair.take_turn(edit self) {
  request = @ask()
  answer = @south_hears(request) else panic("the request got no answer")
  expect @north_hears(answer)
}

// Runs the exchange to its end, on a clear link.
pub fn Pair.go_on(edit self) {
  for _ in 0..30 {
    if @has_request() { @take_turn() }
  }

  expect not @has_request()
}

pub fn Pair.run(edit self, number: u64) {
  @start(number)
  @go_on()
}

pub fn Pair.sent_by(self, sender: Station) -> List<Sent> {
  @sent.filter(message => message.sender == sender)
}

// What has been sent for the current exchange, in both directions.
pub fn Pair.bytes_sent(self) -> Int {
  @sent.sum(message => if message.exchange == @current() { message.bytes.size } else { 0 })
}

pub fn Pair.recount_south(edit self, was: Int, now: Int) { @south = recounted(@south, was, now) }

// The exchange has finished, and each station was told once that north lacks just these records,
// and south none.
pub fn Pair.expect_north_lacks(self, lacked: Inventory<8>) {
  @now().expect_finished(Lacked { by_north: lacked, by_south: no_records() })
}

pub fn Pair.expect_failed(self, obstacle: Obstacle) {
  @now().expect_failed(obstacle)
  expect not @has_request()
}
