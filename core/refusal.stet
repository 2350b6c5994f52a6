// Why a station didn't act on a message.

pub type Refusal =
  | garbled
  | malformed
  | other_version(u8)
  | other_record_size(Size)
  | own_message
  | other_exchange(current: u64)
  | out_of_turn
  | unconfirmed

Refusal is Shown {
  fn text(self) -> LogLine {
    match self {
      :garbled => "the message was damaged on its way"
      :malformed => "the message arrived intact, but doesn't follow the format"
      :other_version(version) => "the other station uses version {version} of the format"
      :other_record_size(size) => "the other station's records are {size} bytes long"
      :own_message => "the message is our own, or both stations have the same name"
      :other_exchange(current) => "the message isn't part of the current exchange, number {current}"
      :out_of_turn => "the message is a late copy, or is for the station's other role"
      :unconfirmed => "the records don't match the other station's digest"
    }
  }
}
