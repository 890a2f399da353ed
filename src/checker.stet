// Checks a module, and writes the report.
import cores
import io
import ./bytecode { FunctionId }
import ./modes { TooHard }
import ./paths
import ./report { Report }
import ./roles { Subject }
import ./screening { Screening }
import ./search
import ./source { Source }
import ./warnings { Verdict, Warning }

pub data Settings { detail: paths.Detail, max_steps: Size, spare_facts: Size }

// If it fails to read the source, it hasn't written anything.
pub fn check(
  subject: Subject,
  source: Source,
  settings: Settings,
  write: fn([u8]) fails io.Error,
) -> Verdict {
  entries = check_suspects(subject, source, settings) catch TooHard(_) {
    return check_whole(subject, source, settings, write)
  }

  for entry in entries { write(entry.text) }
  conclude(entries.map(entry => entry.warning), write)
}

fn conclude(all: [Warning], write: fn([u8]) fails io.Error) -> Verdict {
  write(report.conclusion(all))
  warnings.verdict(all)
}

// A warning, and its part of the report.
data Entry { warning: Warning, text: Text }

// A core takes about this many lists of suspects at a time.
const default_share_size = 32

// A report that's longer than this is left to `check_whole`, which doesn't hold it in memory.
const max_held_bytes = 64 << 20

fn check_suspects(
  subject: Subject,
  source: Source,
  settings: Settings,
  share_size: Int = default_share_size,
) -> List<Entry> {
  screened = screening.screen(subject, settings.spare_facts)
  var entries = cores.fold(
    screened.suspects.chunks(share_size).list(),
    :in_order,
    Entries {},
    share => check_share(subject, source, settings, screened, share.flatten()),
    (edit entries, take more) => {
      entries.effort += more.effort
      if entries.effort > screened.max_effort() { fail TooHard {} }
      for entry in take more.list { entries.push(entry) }
    },
  )

  entries.list.sort_by(entry => entry.warning.rank())
  take entries.list
}

data Entries { list: List<Entry> = [], bytes: Int = 0, effort: Int = 0 }

fn Entries.push(edit self, take entry: Entry) fails TooHard {
  @bytes += entry.text.size
  if @bytes > max_held_bytes { fail TooHard {} }
  @list.push(entry)
}

fn check_share(
  subject: Subject,
  source: Source,
  settings: Settings,
  screened: Screening,
  exports: [FunctionId],
) -> Entries {
  var analysis = search.analyze_suspects(subject, screened, exports)
  found = warnings.collect(analysis, settings.max_steps)
  var wording = Report(subject, source, settings.detail), entries = Entries {}
  for warning in found.all {
    route = paths.route_to(edit analysis, found, warning, settings.detail, settings.max_steps)
    entries.push(Entry { warning, text: wording.warning(warning, route) })
  }

  entries.effort = analysis.effort()
  entries
}

fn check_whole(
  subject: Subject,
  source: Source,
  settings: Settings,
  write: fn([u8]) fails io.Error,
) -> Verdict {
  var analysis = search.analyze(subject, settings.spare_facts)
  found = warnings.collect(analysis, settings.max_steps)
  if not found.all.is_empty() {
    snapshot = Source.memory(source.read(0, source.size()))
    var wording = Report(subject, snapshot, settings.detail)
    for warning in found.all {
      route = paths.route_to(
        edit analysis,
        found,
        warning,
        settings.detail,
        settings.max_steps,
      ) catch _ {
        panic("a whole search's paths follow real edges")
      }

      write(wording.warning(warning, route))
    }
  }

  conclude(found.all, write)
}
