const sample_log: Str = embed "log.jsonl"
const sample_policies: Str = embed "policies.json"

test "the sample shows a double charge, a herd and an orphan" {
  report = polite.audit(polite.parse_log(sample_log), polite.parse_policies(sample_policies))
  expect describe(report) == [
    "Original requests: 4",
    "Violation: b1 (api-1 in api) ended 200ms after a1 gave up",
    "Violation: b3 (api-1 in api) came 160ms sooner than the reply to b2 asked",
    "Violation: c2 (shop-1 in bank) repeated an unsafe operation that c1 may have done",
    "Polite clients: 5 of 7",
    "Not polite: api-1 in api, with 3 attempts, 1 retry and 2 flagged",
    "Not polite: shop-1 in bank, with 2 attempts, 0 retries and 1 flagged",
    "Layer app: 11 attempts, x2.8 here and x2.8 in all, worst case 3 (app)",
    "Layer api: 3 attempts, x1.5 here and x3.0 in all, worst case 9 (app > api)",
    "Layer bank: 2 attempts, x1.0 here and x2.0 in all, worst case 27 (app > api > bank)",
    "In step in app, for 2 waves: bo, cy, di",
    "Orphan: c9, since b8 isn't in the log",
  ]
}

const readme: Str = embed "../README.md"
const small_log: Str = embed "small_log.jsonl"
const small_policies: Str = embed "small_policies.json"

test "README.md shows the small sample, and just what the demo prints for it" {
  log = polite.parse_log(small_log)
  report = polite.audit(log, polite.parse_policies(small_policies), options)
  expect readme.contains("```json\n{small_policies}```")
  expect readme.contains("```json\n{small_log}```")
  expect readme.contains("```text\n{describe(report).join("\n")}\n```")
}
