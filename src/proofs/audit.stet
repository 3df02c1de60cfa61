// Why an Auditor's sets say the same as the published advisories.
part of audit

proof fn helps_alike(auditor: Auditor, from: BuildId, had: BitSet, to: BuildId, has: BitSet) {
  require survey.are_all_that_apply(auditor.flaws.catalog, auditor.flaws.numbers, from, had)
  require survey.are_all_that_apply(auditor.flaws.catalog, auditor.flaws.numbers, to, has)
  claim updates.helps(auditor.serious, had, has)
    == helps(auditor.flaws.catalog, auditor.min_severity, from, to)
}
