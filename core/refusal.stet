// Why a station didn't act on a message.

pub type Refusal = garbled | malformed | other_version(u8) | other_record_size(Size)

Refusal is Shown {
  fn text(self) -> LogLine {
    match self {
      :garbled => "the message was damaged on its way"
      :malformed => "the message arrived intact, but doesn't follow the format"
      :other_version(version) => "the other station uses version {version} of the format"
      :other_record_size(size) => "the other station's records are {size} bytes long"
    }
  }
}
