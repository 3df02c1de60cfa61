// Why a History's sets say the same as the published advisories.
part of audit

proof fn helps_alike(history: History, from: BuildId, had: BitSet, to: BuildId, has: BitSet) {
  require survey.are_all_that_apply(history.catalog, history.numbers, from, had)
  require survey.are_all_that_apply(history.catalog, history.numbers, to, has)
  claim updates.helps(history.serious, had, has)
    == helps(history.catalog, history.min_severity, from, to)
}
