// Checks a module, and writes the report.
import io
import ./paths
import ./report { Report }
import ./roles { Subject }
import ./search
import ./source { Source }
import ./warnings { Verdict }

pub data Settings { detail: paths.Detail, max_steps: Size, spare_facts: Size }

// If it fails to read the source, it hasn't written anything.
pub fn check(
  subject: Subject,
  source: Source,
  settings: Settings,
  write: fn([u8]) fails io.Error,
) -> Verdict {
  analysis = search.analyze(subject, settings.spare_facts)
  found = warnings.collect(analysis, settings.max_steps)
  if not found.all.is_empty() {
    snapshot = Source.memory(source.read(0, source.size()))
    var wording = Report(subject, snapshot, settings.detail)
    for warning in found.all {
      route = paths.route_to(analysis, found, warning, settings.detail, settings.max_steps)
      write(wording.warning(warning, route))
    }
  }

  write(report.conclusion(found.all))
  warnings.verdict(found.all)
}
