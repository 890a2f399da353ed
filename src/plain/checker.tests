// The plain checker, which is a slow and simple model of the real one. It searches the whole
// module, with no screen. It follows no flags and has no limit on warnings, but has the other
// rules, so change this folder when a rule changes. The tests expect the same reports from both,
// byte for byte. Don't merge its code with what it checks, or one slip could change both.
import ../binary
import ../listing { Listing }
import ../protocol
import ./paths
import ./report { Report }
import ./roles { Subject }
import ./search
import ./warnings

pub fn plain_report(
  table_text: Str,
  module: [u8],
  is_full: Bool,
  max_steps: Size,
  spare_facts: Size,
  never_fails: List<Text> = [],
) -> Text {
  parsed = if binary.is_binary(module) {
    Listing { module: binary.decode(module), sources: [] }
  } else {
    listing.parse(module.utf8() else panic("a test's listing is text"))
  }

  subject = Subject(protocol.parse(table_text), parsed.module, never_fails)
  analysis = search.analyze(subject, spare_facts)
  found = warnings.collect(analysis, max_steps)
  detail: paths.Detail = if is_full { :full } else { :short }
  wording = Report { subject, sources: parsed.sources, detail }
  var text = ""
  for warning in found.all {
    text.add(wording.warning(warning, paths.route_to(analysis, found, warning, detail, max_steps)))
  }

  text + report.conclusion(found.all)
}
