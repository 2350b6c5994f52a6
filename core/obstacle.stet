// Why an exchange can't finish.

pub type Obstacle = inventory_changed | forgotten | out_of_numbers

Obstacle is Shown {
  fn text(self) -> LogLine {
    match self {
      :inventory_changed => "the other station's inventory changed after it sent its table"
      :forgotten => "the other station no longer has the exchange"
      :out_of_numbers => "the other station has served the largest exchange number"
    }
  }
}
