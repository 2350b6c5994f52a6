// The inventory that has record i if bit i of the mask is set.
fn subset(mask: Int) -> Inventory<1> {
  Inventory.of([0, 1, 2, 3].filter(i => (mask >> i) & 1 == 1).map(i => [u8(i)]))
}

test "of all the guesses in a world of four records, only the right one is confirmed" {
  for ours in 0..16 {
    for theirs in 0..16 {
      for guess in 0..16 {
        found = confirm(subset(ours), subset(guess), subset(theirs).digest())
        expect (found is not none) == (guess == ours ^ theirs)
        difference = found else continue
        expect difference.missing_here == subset(theirs & ~ours)
        expect difference.missing_there == subset(ours & ~theirs)
        expect difference.theirs(subset(ours)) == subset(theirs)
      }
    }
  }
}

test "a digest that's wrong in any one bit confirms nothing" {
  for bit in 0..256 {
    var digest = subset(3).digest()
    digest[bit / 8] ^= u8(1) << (bit % 8)
    expect confirm(subset(1), subset(2), digest) is none
  }
}
