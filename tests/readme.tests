// README.md shows two of the examples, whose own tests run them.

const readme: [u8] = embed "../README.md"
const basic: [u8] = embed "../examples/basic.stet"
const frames: [u8] = embed "../examples/frames.stet"

test "README.md shows each example whole, with the imports that a user would write" {
  source = each(basic, frames)
  code = source[source.find_bytes("import ") else panic("it has no imports")..]
    .replace("import reconcile", "import polar/reconcile")
    .replace("import ../radio", "import polar/reconcile/radio")
  expect readme.contains(concat(["```stet\n", code, "```\n"]))
}
