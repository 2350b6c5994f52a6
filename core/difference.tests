// The inventory that has record i if bit i of the mask is set.
fn subset(mask: Int) -> Inventory<1> {
  Inventory.of([0, 1, 2, 3].filter(i => (mask >> i) & 1 == 1).map(i => [u8(i)]))
}

test "of all the guesses in a world of four records, only the right one is confirmed" {
  for ours in 0..16 {
    for theirs in 0..16 {
      for guess in 0..16 {
        found = confirm(subset(ours), subset(guess), subset(theirs).digest())
        expect (found is not none) == (guess == ours ^ theirs)
        difference = found else continue
        expect difference.missing_here == subset(theirs & ~ours)
        expect difference.missing_there == subset(ours & ~theirs)
        expect difference.theirs(subset(ours)) == subset(theirs)
      }
    }
  }
}
