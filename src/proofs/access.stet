// Proves that looking up a plan, a revision or a report tells a coordinator nothing about anyone
// else's, even by a refusal. Nothing calls this code.
part of access

// The lookups in access.stet that a route can make by an id from the request.
pub type Lookup = plan_head(Text) | revision(Text, Int) | report(Text)

type Answer = plan_head(PlanHead) | revision(Plan) | report(Report) | refused(error.Error)

fn answer(state: State, viewer: Viewer, lookup: Lookup) -> Answer {
  match lookup {
    :plan_head(id) => Answer.plan_head(plan_head(state, viewer, id))
    :revision(id, number) => Answer.revision(revision(state, viewer, id, number))
    :report(id) => Answer.report(report(state, viewer, id))
  } catch refusal {
    :refused(refusal)
  }
}

// Someone else's rows, each of which is to be saved, or removed if it's none.
pub data Secret {
  owner: Text,
  id: Text,
  number: Int,
  head: Private<PlanHead>?,
  plan: Private<Plan>?,
  report: Private<Report>?,
}

pub fn others_change_no_answer(
  edit state: State,
  viewer: Viewer,
  lookup: Lookup,
  secret: Secret,
) -> ProofOnly<Bool> fails nothing {
  claim result

  Secret { owner, id, number, head, plan, report } = secret
  if owner == viewer.owner() { return proof_only(true) }

  before = answer(state, viewer, lookup)
  if head is some(row) {
    state.plans.put((owner, id), row)
  } else {
    state.plans.remove((owner, id))
  }

  if plan is some(row) {
    state.revisions.put((owner, id, number), row)
  } else {
    state.revisions.remove((owner, id, number))
  }

  if report is some(row) {
    state.reports.put((owner, id), row)
  } else {
    state.reports.remove((owner, id))
  }

  after = answer(state, viewer, lookup)
  proof_only(identical(before, after))
}
