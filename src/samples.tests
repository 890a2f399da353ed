// Helpers for tests that check small modules against the request protocol.
import ./bytecode { Instruction }
import ./instructions
import ./listing
import ./loading
import ./protocol
import ./subject { Subject }
import ./outline

pub const request_table: Str = embed "../examples/request.table"

pub const imports = """
  import open() -> handle
  import validate(h0)
  import amount(h0) -> number
  import finish(h0)
  import abandon(h0)
  import log(n0)
  import keep(h0)
  import fetch() -> handle
  """

// A semicolon in the code stands for a line break. The imports go last, so it starts at line 1.
pub fn listing_of(code: Str) -> Text { "{code.replace(";", "\n")}\n{imports}" }

pub fn outline_of(module: [u8]) -> outline.Outline { loading.load(:memory(copy module), 1) }

pub fn subject_of(code: Str) -> Subject {
  Subject(protocol.parse(request_table), outline_of(listing_of(code)))
}

pub fn bodies_of(code: Str) -> List<List<Instruction>> {
  listing.parse(listing_of(code)).module.functions.map(function => function.code)
}

// Code that loads the first `count` number registers, and code that tests each of them.
pub fn loading_flags(count: Int) -> Text {
  List.filled_by(count, slot => "n{slot} = load n{slot}").join(";")
}

pub fn testing_flags(count: Int, label: Str) -> Text {
  List.filled_by(count, slot => "if n{slot} goto {label}{slot};{label}{slot}:").join(";")
}

pub fn flagged_subject(table_text: Str, module: [u8], spare_facts: Size) -> Subject {
  var subject = Subject(protocol.parse(table_text), outline_of(module))
  subject.follow_flags(instructions.read_all(subject.outline, :memory(copy module)), spare_facts)
  subject
}

pub fn is_subsequence<T: Equal>(part_of: [T], whole: [T]) -> Bool {
  var matched = 0
  for item in whole {
    if matched < part_of.size and part_of[matched] == item { matched += 1 }
  }

  matched == part_of.size
}

// Whether the screen may find a flat module too tangled. That takes helpers with many handle
// parameters, which the flags have also unfolded to many times their size.
pub fn is_very_tangled(subject: Subject, flat: Subject) -> Bool {
  subject.outline.shapes.any(shape => shape.handles > 4)
    and flat.outline.instruction_count() > 16 * subject.outline.instruction_count()
}
