// Why an exchange can't finish.

pub type Obstacle = out_of_numbers

Obstacle is Shown {
  fn text(self) -> LogLine {
    match self {
      :out_of_numbers => "the other station has served the largest exchange number"
    }
  }
}
