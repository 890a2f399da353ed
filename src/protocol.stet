// The reviewer's state table, with a row for each state and a column for each call.
//
//   state   ends  open    check!       close
//   new     -     opened  -            -
//   opened  no    -       good/opened  closed
//
// A cell names the state after the call, or is `-` if the call isn't allowed. A call marked `!`
// can fail, which leaves the state alone unless the cell names another after a `/`. The row `new`
// says which calls open a handle.
import ./syntax { Mistake, is_name, without_comment }

pub type StateId = u16
pub type CallId = u32

// A handle is closed once it may end and no call can change its state again.
pub data State { name: Text, may_end: Bool, is_closed: Bool = false }
pub data Move { on_success: StateId, on_failure: StateId }

pub type Effect =
  | opens(StateId)
  | moves(List<Move?>)  // For each state, where the call leads, or none if it isn't allowed.

// A call `closes` if it leads some handle to a closed state, as `finish` and `abandon` do.
pub data Call { name: Text, can_fail: Bool, effect: Effect, closes: Bool = false }

pub type Protocol { pub readonly states: List<State>, pub readonly calls: List<Call> }

// A line of the table, split into words.
type Row { line: Int, words: List<Str> }

const first_cell = 2  // Cells come after the columns `state` and `ends`.

pub fn parse(text: Str) -> Protocol fails Mistake {
  rows = split_rows(text)
  header = rows.first() else fail Mistake { line: 1, message: "the table is empty" }
  if header.words is not ["state", "ends", _, ..] {
    fail header.mistake("expected the headings `state` and `ends`, and then the calls")
  }

  for row in rows {
    if row.words.size != header.words.size {
      fail row.mistake("expected {header.words.size} columns, but found {row.words.size}")
    }
  }

  new_row = rows.get(1) else fail header.mistake("the row `new` has to follow the headings")
  if new_row.words is not ["new", "-", ..] {
    fail new_row.mistake("the first row has to begin with `new -`")
  }

  state_rows = rows[2..]
  ids = number_states(state_rows)
  var calls = List<Call>(), names = Set<Text>()
  for column in first_cell..header.words.size {
    call = parse_column(header, new_row, state_rows, column, ids)
    if not names.add(call.name) {
      fail header.mistake("there are two columns for `{call.name}`")
    }

    calls.push(call)
  }

  if not calls.any(call => call.effect is :opens(_)) {
    fail new_row.mistake("no call opens a handle")
  }

  var states = state_rows.map(parse_state)
  for id, edit state in states {
    state.is_closed = state.may_end and is_final(StateId(id), calls)
  }

  for edit call in calls { call.closes = leads_to_closed(call, states) }
  Protocol { states, calls }
}

fn split_rows(text: Str) -> List<Row> {
  var rows = List<Row>()
  for index, line in text.lines() {
    words = without_comment(line).words().list()
    if not words.is_empty() { rows.push(Row { line: index + 1, words }) }
  }

  rows
}

fn Row.mistake(self, message: Str) -> Mistake { Mistake { line: @line, message } }

fn number_states(rows: [Row]) -> Map<Text, StateId> {
  var ids = Map<Text, StateId>()
  for position, row in rows {
    name = row.words[0]
    if not is_name(name) or name == "new" { fail row.mistake("`{name}` can't name a state") }
    if ids.has(name) { fail row.mistake("there are two rows for `{name}`") }
    ids[name] = StateId.of(position) else fail row.mistake("a table holds at most 65,536 states")
  }

  ids
}

fn parse_state(row: Row) -> State {
  may_end = match row.words[1] {
    "yes" => true
    "no" => false
    else => fail row.mistake("expected `yes` or `no` under `ends`")
  }

  State { name: row.words[0], may_end }
}

fn parse_column(
  header: Row,
  new_row: Row,
  state_rows: [Row],
  column: Int,
  ids: Map<Text, StateId>,
) -> Call {
  heading = header.words[column]
  name = heading.trim_suffix("!")
  can_fail = heading.ends_with("!")
  if not is_name(name) { fail header.mistake("`{heading}` can't name a call") }

  if new_row.words[column] == "-" {
    moves = state_rows.map(row => parse_move(row, column, can_fail, ids))
    return Call { name, can_fail, effect: :moves(moves) }
  }

  if state_rows.first_where(row => row.words[column] != "-") is some(row) {
    fail row.mistake("`{name}` opens a handle, so it can't also be called on one")
  }

  Call { name, can_fail, effect: :opens(find_state(new_row, new_row.words[column], ids)) }
}

fn parse_move(row: Row, column: Int, can_fail: Bool, ids: Map<Text, StateId>) -> Move? {
  cell = row.words[column]
  if cell == "-" { return none }
  (success, failure) = cell.cut('/')
  if failure is not none and not can_fail {
    fail row.mistake("`{cell}` has a state for a failure, but its call isn't marked with `!`")
  }

  Move {
    on_success: find_state(row, success, ids),
    on_failure: find_state(row, failure else row.words[0], ids),
  }
}

fn find_state(row: Row, name: Str, ids: Map<Text, StateId>) -> StateId {
  ids.get(name) else fail row.mistake("there's no state named `{name}`")
}

// Returns none if the call isn't allowed in this state.
pub fn Call.move_from(self, state: StateId) -> Move? {
  :moves(moves) = @effect else return none
  moves[state]
}

fn is_final(state: StateId, calls: [Call]) -> Bool {
  stays = Move { on_success: state, on_failure: state }
  calls.all(call => (call.move_from(state) else stays) == stays)
}

fn leads_to_closed(call: Call, states: [State]) -> Bool {
  :moves(moves) = call.effect else return false
  for state, cell in moves {
    if cell is some(move) and move.on_success != state and states[move.on_success].is_closed {
      return true
    }
  }

  false
}

// Leaves out the states that no handle can come to, if just some of the calls are made. The other
// calls' columns are then of no use.
pub fn Protocol.narrowed_to(self, made: [CallId]) -> Protocol {
  @with_states(@states_reached(made))
}

fn Protocol.states_reached(self, made: [CallId]) -> Set<StateId> {
  var reached = Set<StateId>(), next = 0
  for id in made {
    if @calls[id].effect is :opens(state) { reached.add(state) }
  }

  while next < reached.size {
    for id in made {
      move = @calls[id].move_from(reached.key_at(next)) else continue
      reached.extend([move.on_success, move.on_failure])
    }

    next += 1
  }

  reached
}

// The same table with just some of its rows, in their order in `kept`. A cell that leads to any
// other is blanked.
fn Protocol.with_states(self, kept: Set<StateId>) -> Protocol {
  // It allows nothing new: each row and each cell that's left says what it did before.
  claim result.states == kept.keys().map(state => @states[state])
    and result.calls.size == @calls.size
  claim every id, call in result.calls { call.is_part_of(@calls[id], kept) }

  rows = kept.keys()
  calls = @calls.map(call => {
    effect: Effect = if call.effect is :opens(state) and kept.position(state) is some(row) {
      :opens(StateId(row))
    } else {
      :moves(rows.map(state => renumbered(call.move_from(state), kept)))
    }

    Call { ..call, effect }
  })

  Protocol { states: rows.map(state => @states[state]), calls }
}

fn renumbered(cell: Move?, kept: Set<StateId>) -> Move? {
  move = try cell
  Move {
    on_success: StateId(try kept.position(move.on_success)),
    on_failure: StateId(try kept.position(move.on_failure)),
  }
}

// Whether a call only does what `whole` does, if its states are positions in `kept`.
spec fn Call.is_part_of(self, whole: Call, kept: Set<StateId>) -> Bool {
  @can_fail == whole.can_fail and match @effect {
    :opens(row) => row < kept.size and whole.effect == :opens(kept.key_at(row))
    :moves(cells) => every row, cell in cells {
      if cell is some(Move { on_success, on_failure }) {
        row < kept.size
          and on_success < kept.size
          and on_failure < kept.size
          and whole.move_from(kept.key_at(row))
            == Move { on_success: kept.key_at(on_success), on_failure: kept.key_at(on_failure) }
      }
    }
  }
}
