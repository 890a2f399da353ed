// Reads a listing, which is a module written out as text. README.md has the syntax.
//
// This is the plain reader, which words every mistake. `check` starts with fast_listing.stet.
import ./bytecode { Branch, Call, Function, FunctionId, Instruction, Kind, Linkage, Malformed }
import ./bytecode { Module, Operator, ParameterCount, Pc, Register, Signature, Slot }
import ./syntax { Mistake, is_name, name_chars, without_comment }

// A line of the listing, without its comment and indentation.
pub data Line { number: Int, text: Str }

// The text of one function. `body` has a line for each instruction.
pub type Source { pub readonly heading: Line, pub readonly body: List<Line>, labels: Map<Str, Pc> }

pub data Listing { module: Module, sources: List<Source> }

// Some editors begin a file with this. It's no part of the listing's first line.
pub const byte_order_mark = "\u{feff}"

pub fn first_line_start(bytes: [u8]) -> Size {
  if bytes.starts_with(byte_order_mark) { byte_order_mark.size } else { 0 }
}

pub fn parse(text: Str) -> Listing fails Mistake {
  sources = split_functions(text[first_line_start(text)..])
  var tokens = List<Str>(), functions = List<Function>(), ids = Map<Text, FunctionId>()
  for id, source in sources {
    function = source.heading.function(edit tokens)
    ids[function.name] = FunctionId(id)
    functions.push(function)
  }

  for id, source in sources {
    edit code = functions[id].code
    code.reserve(source.body.size)
    for line in source.body {
      code.push(
        line.instruction(edit tokens, label => source.labels.get(label), name => ids.get(name))
      )
    }
  }

  module = Module(functions) catch e { fail locate(e, sources) }
  Listing { module, sources }
}

fn locate(malformed: Malformed, sources: [Source]) -> Mistake {
  message = malformed.defect.message
  id = malformed.function else return Mistake { line: 1, message }
  pc = malformed.pc else return sources[id].heading.mistake(message)
  sources[id].body[pc].mistake(message)
}

fn Line.mistake(self, message: Str) -> Mistake { Mistake { line: @number, message } }

// Finds the headings and labels first, since code can name those that come after it.
fn split_functions(text: Str) -> List<Source> {
  var sources = List<Source>(), number = 0
  for raw in text.split('\n') {
    number += 1
    line = Line { number, text: without_comment(raw) }
    if line.text.is_empty() { continue }
    if line.is_heading() {
      sources.push(Source { heading: line, body: [], labels: Map() })
      continue
    }

    edit source = sources.last() else fail line.mistake("expected `import`, `function` or `export`")
    if line.text.strip_suffix(":") is some(label) {
      if not is_name(label) { fail line.mistake("`{label}` can't name a label") }
      if source.labels.put(label, Pc(source.body.size)) is not none {
        fail line.mistake("there are two labels named `{label}`")
      }
    } else {
      source.body.push(line)
    }
  }

  sources
}

pub fn Line.is_heading(self) -> Bool {
  linkage_named(@text[..@text.find_in(blanks) else @text.size]) is not none
}

fn linkage_named(word: Str) -> Linkage? {
  match word {
    "import" => :imported
    "function" => :private
    "export" => :exported
    else => none
  }
}

const blanks = ascii_set(" \t")
const punctuation = ascii_set("(),")
const operator_chars = ascii_set("=+-*<>")

fn tokenize(line: Line, edit tokens: List<Str>) {
  from line

  tokens.clear()
  text = line.text
  var start = 0
  while start < text.size {
    first = text[start]
    end = if name_chars.has(first) {
      text.skip(start, name_chars)
    } else if punctuation.has(first) {
      start + 1
    } else if operator_chars.has(first) {
      text.skip(start, operator_chars)
    } else {
      fail line.mistake("there's a character that isn't allowed outside a comment")
    }

    tokens.push(text[start..end])
    start = text.skip(end, blanks)
  }
}

// Reads a heading, such as `export pay(h0, n0) -> number`. The code is filled in later.
pub fn Line.function(self, edit tokens: List<Str>) -> Function {
  from self

  tokenize(self, edit tokens)
  [keyword, name, "(", ..] = tokens else fail @mistake("expected a name and then `(`")
  linkage = linkage_named(keyword) else panic("a heading begins with its keyword")
  (parameters, rest) = @register_list(tokens[3..])
  result: Kind? = match rest {
    [] => none
    ["->", "handle"] => :handle
    ["->", "number"] => :number
    else => fail @mistake("expected `-> handle`, `-> number` or nothing after the parameters")
  }

  handles = parameters.count(parameter => parameter.kind == :handle)
  for position, parameter in parameters {
    is_handle = position < handles
    slot = if is_handle { position } else { position - handles }
    if (parameter.kind == :handle) != is_handle or parameter.slot != slot {
      fail @mistake("parameters have to go h0, h1 and so on, and then n0, n1 and so on")
    }
  }

  numbers = parameters.size - handles
  signature = Signature {
    handles: ParameterCount(handles),
    numbers: ParameterCount(numbers),
    result,
  }

  Function { name, linkage, signature, code: [] }
}

// `tokens` is scratch space. `labels` and `ids` look up the names of labels and of functions.
pub fn Line.instruction(
  self,
  edit tokens: List<Str>,
  labels: fn(Str) -> Pc?,
  ids: fn(Str) -> FunctionId?,
) -> Instruction {
  from self

  tokenize(self, edit tokens)
  match tokens {
    [_, "(", ..] => :call(@call(tokens, none, labels, ids))
    [to, "=", _, "(", ..] => :call(@call(tokens[2..], @register(to), labels, ids))
    [to, "=", "null"] => :null(@slot(to, :handle))
    [to, "=", "load", address] => :load(@register(to), @slot(address, :number))
    [to, "=", "-", digits] | [to, "=-", digits] =>
      :constant(@slot(to, :number), @integer("-{digits}"))
    [to, "=", digits] if digits[0].is_digit() => :constant(@slot(to, :number), @integer(digits))
    [to, "=", source] => :assign(@register(to), @register(source))
    [to, "=", left, symbol, right] => {
      operator = Operator.all.first_where(known => known.symbol == symbol)
        else fail @mistake("`{symbol}` isn't an operator")
      :compute(@slot(to, :number), @slot(left, :number), operator, @slot(right, :number))
    }
    ["store", address, ",", source] => :store(@slot(address, :number), @register(source))
    ["goto", label] => :jump(@target(label, labels))
    ["if" | "unless", tested, "goto", label] => {
      target = @target(label, labels)
      :branch(Branch { tested: @register(tested), jumps_if_set: tokens[0] == "if", target })
    }
    ["return"] => :leave(none)
    ["return", source] => :leave(@register(source))
    ["fail"] => :raise
    else => fail @mistake("this isn't an instruction")
  }
}

// The tokens begin with the callee's name and `(`.
fn Line.call(
  self,
  tokens: [Str],
  result: Register?,
  labels: fn(Str) -> Pc?,
  ids: fn(Str) -> FunctionId?,
) -> Call {
  callee = ids(tokens[0]) else fail @mistake("there's no function named `{tokens[0]}`")
  (arguments, rest) = @register_list(tokens[2..])
  handler: Pc? = match rest {
    [] => none
    ["catch", label] => @target(label, labels)
    else => fail @mistake("expected `catch` and a label, or nothing, after the arguments")
  }

  Call { callee, arguments, result, handler }
}

// Reads registers as far as a `)`, and also returns the tokens after that.
fn Line.register_list(self, tokens: [Str]) -> (List<Register>, [Str]) {
  from tokens

  var registers = List<Register>(), rest = tokens
  if rest is [")", ..] { return (registers, rest[1..]) }
  loop {
    [word, "," | ")", ..] = rest else fail @mistake("expected a register, and then `,` or `)`")
    registers.push(@register(word))
    if rest[1] == ")" { return (registers, rest[2..]) }
    rest = rest[2..]
  }
}

fn Line.register(self, word: Str) -> Register {
  parse_register(word) else fail @mistake("`{word}` isn't one of h0 to h63 or n0 to n63")
}

fn parse_register(word: Str) -> Register? {
  kind = try Kind.all.first_where(kind => word.starts_with(kind.letter))
  Register { kind, slot: try Slot.of(try word[1..].parse_digits(10)) }
}

fn Line.slot(self, word: Str, kind: Kind) -> Slot {
  register = @register(word)
  if register.kind != kind { fail @mistake("`{word}` isn't a {kind.name} register") }
  register.slot
}

fn Line.integer(self, digits: Str) -> Int {
  digits.to_int() else fail @mistake("`{digits}` isn't a 64-bit number")
}

fn Line.target(self, label: Str, labels: fn(Str) -> Pc?) -> Pc {
  labels(label) else fail @mistake("there's no label named `{label}` in this function")
}
