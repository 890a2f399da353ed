// Names of up to 42 bytes, many of which are prefixes of others.
fn name_for(number: u8) -> Text { "{"a".repeat(number % 40 + 1)}{["", "b", "ba"][number % 3]}" }

test "names get the same id just if they're the same, and read back" (
  seed: u64,
  numbers: List<u8>,
) {
  var names = Names(seed), ids = Map<Text, NameId>()
  for number in numbers {
    name = name_for(number)
    id = names.add_text(name)
    expect ids.get_or_insert(name, id) == id
  }

  spellings = names.into_spellings()
  for name, id in ids { expect spellings.text(id) == name }
}

test "merged names get the ids that adding them would give" (first: List<u8>, second: List<u8>) {
  var all = Names(1), other = Mentions()
  for number in first { _ = all.add_text(name_for(number)) }
  other_ids = second.map(number => other.add_text(name_for(number)))
  ids = all.merge(other) else panic("there are ids to spare")
  for index, number in second {
    expect ids[other_ids[index]] == all.add_text(name_for(number))
  }
}
