// A program that uses the package. It audits a log file, and exits with 1 if it has violations.
import io
import polite { Report }
import printf

const options = polite.Options { tolerance: 5ms }

fn describe(report: Report) -> List<Text> {
  var lines: List<Text> = ["Original requests: {report.requests.size}"]
  for violation in report.violations { lines.push("Violation: {violation}") }
  impolite = report.clients.filter(verdict => not verdict.is_polite())
  lines.push("Polite clients: {report.clients.size - impolite.size} of {report.clients.size}")
  for verdict in impolite {
    lines.push(
      "Not polite: {verdict.client} in {verdict.layer}, with"
        + " {verdict.attempts.with_noun("attempt", "attempts")},"
        + " {verdict.retries.with_noun("retry", "retries")}"
        + " and {verdict.flagged.with_commas()} flagged"
    )
  }

  for load in report.layers {
    lines.push(
      "Layer {load.layer}: {load.attempts} attempts, x{load.own_factor().to_fixed(1)} here"
        + " and x{load.total_factor().to_fixed(1)} in all,"
        + " worst case {load.worst_case} ({load.worst_chain.join(" > ")})"
    )
  }

  for group in report.in_step {
    lines.push("In step in {group.layer}, for {group.waves.size} waves: {group.clients.join(", ")}")
  }

  for orphan in report.orphans {
    lines.push(match orphan.reason {
      :missing_ancestor(id) => "Orphan: {orphan.attempt}, since {id} isn't in the log"
      :parents_loop => "Orphan: {orphan.attempt}, since its parents go round in a circle"
    })
  }

  lines
}

fn audit_files(policies: Path, log: Path) -> Report {
  polite.audit(
    polite.parse_log(io.read_text(log)),
    polite.parse_policies(io.read_text(policies)),
    options,
  )
}

fn main() -> u8 {
  [policies, log] = Env.args() else return io.report(2, "usage: demo POLICIES.json LOG.jsonl")
  report = audit_files("{policies}", "{log}") catch e { return io.report(2, "demo: {e}") }

  // The names come from the log, so they mustn't be able to control the terminal.
  for line in describe(report) { Console.print(printf.replace_control_chars(line)) }
  if report.violations.is_empty() { 0 } else { 1 }
}
