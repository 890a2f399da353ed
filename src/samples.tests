// Helpers for tests that check small modules against the request protocol.
import ./loading
import ./protocol
import ./roles { Subject }
import ./outline

pub const request_table: Str = embed "../examples/request.table"

pub const imports = """
  import open() -> handle
  import validate(h0)
  import amount(h0) -> number
  import finish(h0)
  import abandon(h0)
  import log(n0)
  import keep(h0)
  import fetch() -> handle
  """

// A semicolon in the code stands for a line break.
pub fn listing_of(code: Str) -> Text { "{code.replace(";", "\n")}\n{imports}" }

pub fn outline_of(module: [u8]) -> outline.Outline { loading.load(:memory(copy module), 1) }

pub fn subject_of(code: Str) -> Subject {
  Subject(protocol.parse(request_table), outline_of(listing_of(code)))
}
