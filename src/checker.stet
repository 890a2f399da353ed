// Checks a module, and writes the report.
import cores
import io
import ./bytecode { FunctionId }
import ./flattening
import ./modes { TooHard }
import ./paths { WrongPath }
import ./report { Report }
import ./roles { Subject }
import ./screening { Screening }
import ./search { Analysis }
import ./source { Source }
import ./warnings { Verdict, Warning, Warnings }

pub data Settings {
  detail: paths.Detail,
  max_steps: Size,
  spare_facts: Size,
  max_warnings: warnings.Limit = warnings.default_limit,
}

// If it fails to read the source, it hasn't written anything.
pub fn check(
  subject: Subject,
  source: Source,
  settings: Settings,
  write: fn([u8]) fails io.Error,
) -> Verdict {
  // A module passes only if the screen suspects nothing in it, or a whole search finds nothing.
  // With flags, it has to be the flat module that was screened.
  claim if succeeds and result == :passed {
    (any screening.screen(subject: screened) returned screen {
      screen.suspects.is_empty()
        and if subject.follows_flags() {
          any flattening.flatten(subject: given) returned flat {
            identical(given, subject) and identical(screened, flat)
          }
        } else {
          identical(screened, subject)
        }
    })
      or (any search.analyze returned analysis {
        identical(analysis.subject, subject) and analysis.findings.is_empty()
      })
  }

  entries = {
    check_suspects(subject, source, settings) catch TooLong(_) {
      if not subject.follows_flags() { fail TooHard {} }
      return check_together(subject, source, settings, write)
    }
  } catch TooHard(_) | WrongPath(_) {
    return check_whole(subject, source, settings, write)
  }

  for entry in entries { write(entry.text) }
  conclude(entries.map(entry => entry.warning), false, write)
}

fn conclude(all: [Warning], has_more: Bool, write: fn([u8]) fails io.Error) -> Verdict {
  write(report.conclusion(all, has_more))
  warnings.verdict(all)
}

// A warning, and its part of the report.
data Entry { warning: Warning, text: Text }

// A core takes about this many lists of suspects at a time.
const default_share_size = 32

// A report that's longer than this is left to one search, which doesn't hold it in memory.
const max_held_bytes = 64 << 20

// The shares' entries are too many to hold or to print, or have taken too much effort.
data TooLong {}

fn check_suspects(
  subject: Subject,
  source: Source,
  settings: Settings,
  share_size: Int = default_share_size,
) -> List<Entry> {
  // Every suspect is searched.
  claim if succeeds {
    last screening.screen returned screen
      and last check_shares(shares: searched) returned _
      and every list in screen.suspects {
        any share in searched { share.has(list) }
      }
  }

  // What the screen clears isn't searched, so with flags it needn't fit in the search's budget.
  flattened: Subject? = if subject.follows_flags() {
    flattening.flatten(subject, settings.spare_facts)
  } else {
    none
  }

  screened = if flattened is some(flat) {
    screening.screen(flat, Size.largest())
  } else {
    screening.screen(subject, settings.spare_facts)
  }

  check_shares(subject, source, settings, screened, screened.suspects.chunks(share_size).list())
}

fn check_shares(
  subject: Subject,
  source: Source,
  settings: Settings,
  screened: Screening,
  shares: [[List<FunctionId>]],
) -> List<Entry> {
  claim if succeeds { result.size >= shares.size }

  // Every share is checked, and no warning is lost between the cores.
  claim if succeeds {
    every lists in shares {
      any check_share(exports: searched) returned _ { searched == lists.flat_map(list => list) }
    }
  }

  claim if succeeds {
    every check_share returned share {
      every entry in share.entries { result.has(entry) }
    }
  }

  gathered = cores.fold(
    shares,
    :in_order,
    Gathering {},
    share => check_share(subject, source, settings, screened, share.flatten()),
    (edit gathering, take share) => gathering.add(
      share, screened.max_effort, settings.max_warnings,
    ),
  )

  gathered.in_order()
}

// The entries for one core's share of the suspects, and the effort that they took.
data Share { entries: List<Entry>, effort: Int }

// Collects the shares' entries.
type Gathering { entries: List<Entry> = [], bytes: Int = 0, effort: Int = 0 }

fn Gathering.add(edit self, take share: Share, max_effort: Int, max_warnings: Int) fails TooLong {
  claim if succeeds { @entries == old @entries + old share.entries }

  @effort += share.effort
  @bytes += share.entries.sum(entry => entry.text.size)
  if @effort > max_effort or @bytes > max_held_bytes { fail TooLong {} }
  @entries.append(take share.entries)
  if @entries.size > max_warnings { fail TooLong {} }
}

fn Gathering.in_order(take self) -> List<Entry> {
  claim is_permutation(result, old @entries)

  @entries.sort_by(entry => entry.warning.rank())
  take @entries
}

fn check_share(
  subject: Subject,
  source: Source,
  settings: Settings,
  screened: Screening,
  exports: [FunctionId],
) -> Share {
  claim if succeeds { not result.entries.is_empty() }

  // Each warning gets an entry.
  claim if succeeds {
    last warnings.collect returned found and result.entries.map(entry => entry.warning) == found.all
  }

  var analysis = search.analyze_suspects(subject, screened, exports, settings.spare_facts)
  found = warnings.collect(analysis, settings.max_steps, settings.max_warnings)

  // Only a whole search may clear what the screen suspects.
  if found.all.is_empty() { fail TooHard {} }

  // Which warnings to leave out is decided for all of the suspects at once.
  if found.has_more { fail TooLong {} }
  var wording = Report(subject, source, settings.detail), entries = List<Entry>(), bytes = 0
  for warning in found.all {
    route = paths.route_to(edit analysis, found, warning, settings.detail, settings.max_steps)
    text = wording.warning(warning, route)
    bytes += text.size
    if bytes > max_held_bytes { fail TooLong {} }
    entries.push(Entry { warning, text })
  }

  Share { entries, effort: analysis.effort() + wording.effort() }
}

// With flags, a whole search may run out of budget on what the screen has cleared. So this searches
// just the suspects, all at once. If it finds that too hard, it hasn't written anything.
fn check_together(
  subject: Subject,
  source: Source,
  settings: Settings,
  write: fn([u8]) fails io.Error,
) -> Verdict {
  claim if succeeds { result != :passed }

  flat = flattening.flatten(subject, settings.spare_facts)
  screened = screening.screen(flat, Size.largest())
  exports = screened.suspects.flatten().sorted()
  var analysis = search.analyze_suspects(subject, screened, exports, settings.spare_facts)
  found = warnings.collect(analysis, settings.max_steps, settings.max_warnings)
  if found.all.is_empty() { fail TooHard {} }

  // A path may go into helpers that haven't been searched yet.
  for warning in found.all {
    _ = paths.route_to(edit analysis, found, warning, settings.detail, settings.max_steps)
  }

  write_warnings(edit analysis, found, source, settings, write)
  conclude(found.all, found.has_more, write)
}

fn check_whole(
  subject: Subject,
  source: Source,
  settings: Settings,
  write: fn([u8]) fails io.Error,
) -> Verdict {
  var analysis = search.analyze(subject, settings.spare_facts)
  found = warnings.collect(analysis, settings.max_steps, settings.max_warnings)
  if not found.all.is_empty() {
    write_warnings(edit analysis, found, source, settings, write)
  }

  conclude(found.all, found.has_more, write)
}

// All that the paths go into has to have been searched.
fn write_warnings(
  edit analysis: Analysis,
  found: Warnings,
  source: Source,
  settings: Settings,
  write: fn([u8]) fails io.Error,
) {
  snapshot = Source.memory(source.read(0, source.size()))
  subject = analysis.subject
  var wording = Report(subject, snapshot, settings.detail)
  for warning in found.all {
    route = paths.route_to(
      edit analysis,
      found,
      warning,
      settings.detail,
      settings.max_steps,
    ) catch _ {
      panic("a search's paths follow real edges")
    }

    write(wording.warning(warning, route))
  }
}
