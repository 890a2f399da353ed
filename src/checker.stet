// Checks a module, and writes the report.
//
// The screen clears most exports, and the rest are its suspects. The report then comes from the
// first of these searches that can give it:
// 1. `search_in_shares` divides the suspects among the cores, and holds the report in memory.
// 2. `check_together` searches them all on one core, and writes as it goes. It's only used with
//    flags, and only if the report was too long for the first.
// 3. `check_whole` searches every export, without the screen. It always has an answer.
import cores
import io
import ./bytecode { FunctionId }
import ./flattening
import ./modes { TooHard }
import ./paths { Route, WrongPath }
import ./report { Report }
import ./screening { Screening }
import ./search { Analysis }
import ./source { Source }
import ./subject { Subject }
import ./warnings { Verdict, Warning, Warnings }

pub data Settings {
  detail: paths.Detail,
  max_steps: Size,
  spare_facts: Size,
  max_warnings: warnings.Limit = warnings.default_limit,
}

// If it fails to read the source, it hasn't written anything.
pub fn check(
  subject: Subject,
  source: Source,
  settings: Settings,
  write: fn([u8]) fails io.Error,
) -> Verdict {
  // A module passes only if the screen suspects nothing in it, or a whole search finds nothing.
  // With flags, it has to be the flat module that was screened.
  claim if succeeds and result == :passed {
    (any screening.screen(subject: screened) returned screen {
      screen.suspects.is_empty()
        and if subject.follows_flags() {
          any flattening.flatten(subject: given) returned flat {
            identical(given, subject) and identical(screened, flat)
          }
        } else {
          identical(screened, subject)
        }
    })
      or (any search.analyze returned analysis {
        identical(analysis.subject, subject) and analysis.findings.is_empty()
      })
  }

  check_suspects(subject, source, settings, write)
    else check_whole(subject, source, settings, write)
}

// Returns none if the whole module has to be searched, and then it hasn't written anything.
fn check_suspects(
  subject: Subject,
  source: Source,
  settings: Settings,
  write: fn([u8]) fails io.Error,
) -> Verdict? {
  // The suspects that are searched are those that the screen found.
  claim if succeeds and result is not none {
    last screening.screen returned screen
      and last search_in_shares(screened: searched) returned _
      and searched.suspects == screen.suspects
  }

  {
    flat = flat_form(subject, settings.spare_facts)
    screened = find_suspects(subject, flat, settings.spare_facts)
    if search_in_shares(subject, source, settings, screened) is some(entries) {
      write_entries(entries, write)
    } else if subject.follows_flags() {
      // With flags, a whole search may run out of budget on what the screen has cleared.
      check_together(subject, source, settings, screened, write)
    } else {
      none
    }
  } catch TooHard(_) | WrongPath(_) {
    none
  }
}

// The screen knows nothing of flags, so a subject that follows them needs a flat form.
fn flat_form(subject: Subject, spare_facts: Size) -> Subject? {
  if subject.follows_flags() { flattening.flatten(subject, spare_facts) } else { none }
}

// What the screen clears isn't searched, so with flags it needn't fit in the search's budget.
fn find_suspects(subject: Subject, flat: Subject?, spare_facts: Size) -> Screening {
  from subject, flat

  match flat {
    some(flattened) => screening.screen(flattened, Size.largest())
    none => screening.screen(subject, spare_facts)
  }
}

// A warning, and its part of the report.
data Entry { warning: Warning, text: Text }

// A core takes about this many lists of suspects at a time.
const default_share_size = 32

// A report that's longer than this is left to one search, which doesn't hold it in memory.
const max_held_bytes = 64 << 20

// The shares' entries are too many to hold or to print, or have taken too much effort.
data TooLong {}

// Returns none if the report is too long to be made this way.
fn search_in_shares(
  subject: Subject,
  source: Source,
  settings: Settings,
  screened: Screening,
  share_size: Int = default_share_size,
) -> List<Entry>? {
  claim if succeeds and result is some(entries) and entries.is_empty() {
    screened.suspects.is_empty()
  }

  // Every suspect is searched.
  claim if succeeds and result is not none {
    last gather_shares(shares: searched) returned _ and every list in screened.suspects {
      any share in searched { share.has(list) }
    }
  }

  shares = screened.suspects.chunks(share_size).list()
  gather_shares(subject, source, settings, screened, shares) catch TooLong(_) { none }
}

fn gather_shares(
  subject: Subject,
  source: Source,
  settings: Settings,
  screened: Screening,
  shares: [[List<FunctionId>]],
) -> List<Entry> {
  claim if succeeds { result.size >= shares.size }

  // Every share is checked, and no warning is lost between the cores.
  claim if succeeds {
    every lists in shares {
      any search_share(exports: searched) returned _ { searched == lists.flat_map(list => list) }
    }
  }

  claim if succeeds {
    every search_share returned share {
      every entry in share.entries { result.has(entry) }
    }
  }

  gathered = cores.fold(
    shares,
    :in_order,
    Gathering {},
    share => search_share(subject, source, settings, screened, share.flatten()),
    (edit gathering, take share) => gathering.add(
      share, screened.max_effort, settings.max_warnings,
    ),
  )

  gathered.in_order()
}

// The entries for one core's share of the suspects, and the effort that they took.
data Share { entries: List<Entry>, effort: Int }

// Collects the shares' entries.
type Gathering { entries: List<Entry> = [], bytes: Int = 0, effort: Int = 0 }

fn Gathering.add(edit self, take share: Share, max_effort: Int, max_warnings: Int) fails TooLong {
  claim if succeeds { @entries == old @entries + old share.entries }

  @effort += share.effort
  @bytes += share.entries.sum(entry => entry.text.size)
  if @effort > max_effort or @bytes > max_held_bytes { fail TooLong {} }
  @entries.append(take share.entries)
  if @entries.size > max_warnings { fail TooLong {} }
}

fn Gathering.in_order(take self) -> List<Entry> {
  claim is_permutation(result, old @entries)

  @entries.sort_by(entry => entry.warning.rank())
  take @entries
}

fn search_share(
  subject: Subject,
  source: Source,
  settings: Settings,
  screened: Screening,
  exports: [FunctionId],
) -> Share {
  claim if succeeds { not result.entries.is_empty() }

  // Each warning gets an entry.
  claim if succeeds {
    last warnings.collect returned found and result.entries.map(entry => entry.warning) == found.all
  }

  var outcome = search_suspects(subject, settings, screened, exports)

  // Which warnings to leave out is decided for all of the suspects at once.
  if outcome.found.has_more { fail TooLong {} }
  var wording = Report(subject, source, settings.detail), entries = List<Entry>(), bytes = 0
  outcome.each_route(settings, (warning, route) => {
    text = wording.warning(warning, route)
    bytes += text.size
    if bytes > max_held_bytes { fail TooLong {} }
    entries.push(Entry { warning, text })
  })

  Share { entries, effort: outcome.analysis.effort() + wording.effort() }
}

fn write_entries(entries: [Entry], write: fn([u8]) fails io.Error) -> Verdict {
  claim if succeeds { (result == :passed) == entries.is_empty() }

  for entry in entries { write(entry.text) }
  conclude(entries.map(entry => entry.warning), false, write)
}

fn check_together(
  subject: Subject,
  source: Source,
  settings: Settings,
  screened: Screening,
  write: fn([u8]) fails io.Error,
) -> Verdict {
  claim if succeeds { result != :passed }

  var outcome = search_suspects(subject, settings, screened, screened.suspects.flatten().sorted())

  // Any path may prove too hard, so all of them are found once before the first is written.
  outcome.each_route(settings, (_, _) => {})
  outcome.write_report(source, settings, write)
}

fn check_whole(
  subject: Subject,
  source: Source,
  settings: Settings,
  write: fn([u8]) fails io.Error,
) -> Verdict {
  var outcome = Outcome(search.analyze(subject, settings.spare_facts), settings)
  outcome.write_report(source, settings, write)
}

// A search that has ended, and its warnings.
data Outcome { analysis: Analysis, found: Warnings }

fn Outcome.new(take analysis: Analysis, settings: Settings) -> Outcome {
  claim identical(result.analysis, old analysis)
  claim if result.found.all.is_empty() { result.analysis.findings.is_empty() }

  found = warnings.collect(analysis, settings.max_steps, settings.max_warnings)
  Outcome { analysis, found }
}

fn search_suspects(
  subject: Subject,
  settings: Settings,
  screened: Screening,
  exports: [FunctionId],
) -> Outcome {
  analysis = search.analyze_suspects(subject, screened, exports, settings.spare_facts)
  outcome = Outcome(analysis, settings)

  // Only a whole search may clear what the screen suspects.
  if outcome.found.all.is_empty() { fail TooHard {} }
  outcome
}

inline fn Outcome.each_route<E>(edit self, settings: Settings, visit: fn(Warning, Route) fails E) {
  for warning in @found.all {
    route = paths.route_to(edit @analysis, @found, warning, settings.detail, settings.max_steps)
    visit(warning, route)
  }
}

// All that the paths go into has to have been searched.
fn Outcome.write_report(
  edit self,
  source: Source,
  settings: Settings,
  write: fn([u8]) fails io.Error,
) -> Verdict {
  claim if succeeds { (result == :passed) == (old @found).all.is_empty() }

  if not @found.all.is_empty() {
    snapshot = Source.memory(source.read(0, source.size()))
    subject = @analysis.subject
    var wording = Report(subject, snapshot, settings.detail)
    {
      @each_route(settings, (warning, route) => write(wording.warning(warning, route)))
    } catch TooHard(_) | WrongPath(_) {
      panic("a search's paths follow real edges")
    }
  }

  conclude(@found.all, @found.has_more, write)
}

fn conclude(all: [Warning], has_more: Bool, write: fn([u8]) fails io.Error) -> Verdict {
  write(report.conclusion(all, has_more))
  warnings.verdict(all)
}
