// The routes that edit a set, or say what an edit would do.
import error
import server/db { Tx }
import server/http { SignedIn }
import server/verbs { Verbs }
import ./access
import ./changes
import ./contents { Contents, Copied, Report }
import ./edits { Edit }
import ./impact
import ./store

pub fn add_routes(edit router: http.Router<Text>) {
  router.change("POST /sets/:id/edits", make_edit)
  router.query("POST /sets/:id/previews", preview_edit)
}

// A client passes a preview's `based_on`, so that the edit can't do anything that wasn't previewed.
data Condition { based_on: Int? = none }
Condition is http.Query { null_is_none = false }

fn make_edit(
  member: SignedIn<Text>,
  edit tx: Tx,
  id: Int,
  condition: Condition,
  change: Edit,
) -> Report {
  set = access.lock_set(edit tx, member, id)
  revision = set.visible.row.revision
  opened = store.open(edit tx, set)
  (after, report) = work_out(opened.contents, revision, condition, change)
  store.save_edit(edit tx, opened, member, change, after, report)
  report
}

fn preview_edit(
  member: SignedIn<Text>,
  edit tx: Tx,
  id: Int,
  condition: Condition,
  change: Edit,
) -> Report {
  set = access.find_set(edit tx, member, id)
  (_, report) = work_out(store.load(edit tx, set), set.row.revision, condition, change)
  report
}

// Every decision about an edit is made here, so a preview can't differ from the real thing.
fn work_out(
  before: Contents,
  revision: Int,
  condition: Condition,
  change: Edit,
) -> (Contents, Report) {
  claim if succeeds {
    condition.based_on is none or condition.based_on == result.1.based_on
  }

  claim if succeeds { result.0.may_follow(before, change) }
  claim if succeeds {
    result.1.is_true_of(before, result.0) and result.1.based_on == revision
  }

  claim if succeeds { result.0.is_made_by(before, change, result.1) }

  if condition.based_on is some(expected) and expected != revision {
    fail error.conflict("the set is now at revision {revision}", code: "stale")
  }

  (after, created) = before.edited(change)
  changed = changes.between(before.scene, after.scene)
  report = Report {
    based_on: revision,
    created: created.id,
    copies: created.copies.map((original, id) => Copied { original, id }),
    shots: impact.affected_shots(before.side(), after.side(), changed),
    changes: changed,
  }

  (after, report)
}
