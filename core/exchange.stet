// What tells one exchange from every other.

must only panic explicitly

import splitmix

// A number puts exchanges in order, but can be repeated or forgotten. So each Initiator and each
// Responder also has a random nonce, which no message from before it was made can have. The
// responder's isn't known until it has sent a table.
pub data Exchange { number: u64, initiator_nonce: u64, responder_nonce: u64? = none }

// The seed of the exchange's hashes, which is new even if its number isn't.
pub fn Exchange.seed(self) -> u64 { splitmix.mix(@initiator_nonce) ^ @number }

// Whether a message with this header answers one that had ours.
pub fn Exchange.is_answered_by(self, heard: Exchange) -> Bool {
  heard.number == @number
    and heard.initiator_nonce == @initiator_nonce
    and (@responder_nonce is none or heard.responder_nonce == @responder_nonce)
}
