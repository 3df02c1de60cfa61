// Proves that no public reply depends on the drafts. Nothing calls this code.
part of public_routes

// Every public route that reads the catalog, with its inputs.
pub type Question =
  | branches(Wanted)
  | releases(branch: Name, package: Name, wanted: Wanted)
  | advisories(Wanted)
  | advisory(Int)
  | check(Machine)

type Answer =
  | branches(BranchPage)
  | releases(ReleasePage)
  | advisories(AdvisoryPage)
  | advisory(AdvisoryView)
  | check(Report)
  | refused(error.Error)

fn answer(state: State, question: Question) -> Answer {
  match question {
    :branches(wanted) => Answer.branches(branch_page(state.catalog, wanted))
    :releases(branch, package, wanted) =>
      Answer.releases(release_page(state.catalog, branch, package, wanted))
    :advisories(wanted) => Answer.advisories(advisory_page(state.catalog, wanted))
    :advisory(id) => Answer.advisory(advisory_view(state.catalog, id))
    :check(machine) => Answer.check(report(state.catalog, machine))
  } catch refusal {
    :refused(refusal)
  }
}

// Swapping all of the drafts for any others, or for none, changes no answer and no refusal.
pub fn drafts_change_no_answer(
  edit state: State,
  question: Question,
  take others: Drafts,
) -> ProofOnly<Bool> fails nothing {
  claim result

  before = answer(state, question)
  state.drafts = others
  proof_only(identical(before, answer(state, question)))
}
