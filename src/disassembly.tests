import random
import ./generator { random_listing }
import ./listing

fn reads_back(text: Str) -> Bool {
  module = listing.parse(text).module
  var written = ""
  for function in module.functions {
    write_function(module, function, line => written.add(line.utf8_lossy()))
  }

  listing.parse(written).module.functions == module.functions
}

test "a module's listing reads back as the same module" (seed: u64) {
  var rng = random.new(seed)
  expect reads_back(random_listing(edit rng))
}

test "a listing reads back the same if its functions are named like keywords and registers" {
  name = each("import", "export", "return", "goto", "if", "null", "load", "h0", "catch")
  expect reads_back("export {name}() -> handle\nh0 = {name}()\nfail")
  expect reads_back("export {name}(n0)\n{name}(n0)\nn0 = -9223372036854775808\nfail")
}
