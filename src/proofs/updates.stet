// Why counting flaws shows whether an update that adds none removes one.
part of updates

proof fn fewer_flaws_if_one_goes(statuses: [List<Status>], installed: Int, update: Int) {
  require every flaw in statuses { 0 <= installed < flaw.size and 0 <= update < flaw.size }
  claim if not adds_flaw(statuses, installed, update) {
    flaws_in(statuses, update) <= flaws_in(statuses, installed)
      and helps(statuses, installed, update)
        == (flaws_in(statuses, update) < flaws_in(statuses, installed))
  }

  decreases statuses.size

  if statuses.size > 0 {
    fewer_flaws_if_one_goes(statuses[..statuses.size - 1], installed, update)
  }
}
