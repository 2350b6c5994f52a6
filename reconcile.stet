// Lets two stations find out how their inventories differ, over a link where every byte counts.
//
//   Initiator                      Responder
//   a strata estimator        ->
//                             <-   the last number that it served, if this one's too low
//   another, with the next    ->
//                             <-   a table sized to suit, and its inventory's digest
//   a retry, if that stalled  ->
//                             <-   a larger table, with a new seed
//   a report of what differs  ->
//                             <-   a receipt, or why the exchange can't finish
//
// A FramedInitiator and a FramedResponder exchange the same messages, but cut them into short
// frames, and only send again the parts that were lost.
//
// No station does any input or output, or changes an inventory. examples/basic.stet shows the loop
// that carries whole messages, and examples/frames.stet the one that carries frames.

pub module

import ./core/difference
import ./core/frame
import ./core/framed_initiator
import ./core/framed_responder
import ./core/initiator
import ./core/inventory
import ./core/obstacle
import ./core/pieces
import ./core/refusal
import ./core/responder
import ./core/station

// A set of records of n bytes each.
pub type Inventory<n> = inventory.Inventory<n>

// A station's name, by which it knows its own messages. Call one north and the other south,
// whichever of them starts an exchange.
pub type Station = station.Station

// The station that starts an exchange, and what each answer leads to.
pub type Initiator = initiator.Initiator
pub type Progress<n> = initiator.Progress<n>

// The station that answers, and what it has to say.
pub type Responder = responder.Responder
pub type Reply<n> = responder.Reply<n>

// The same two stations, for a link that carries short frames and damages some of them.
pub type FramedInitiator = framed_initiator.FramedInitiator
pub type FramedResponder = framed_responder.FramedResponder
pub type FramedReply<n> = framed_responder.FramedReply<n>

// How much of a message has arrived in frames.
pub type Arrival = pieces.Arrival

// What a framed station's `new` and `set_frame_size` fail with, if they're given a size below 64.
pub type FrameTooSmall = frame.FrameTooSmall

// The records that each station lacks, confirmed by a digest.
pub type Difference<n> = difference.Difference<n>

// Why an exchange can't finish.
pub type Obstacle = obstacle.Obstacle

// Why a message or a frame wasn't acted on.
pub type Refusal = refusal.Refusal
