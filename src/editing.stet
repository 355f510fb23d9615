// The routes that edit a set, or say what an edit would do.
import error
import server/db { Tx }
import server/http
import server/verbs { Verbs }
import ./access { Login, Member }
import ./changes
import ./conditions { Condition }
import ./contents { Contents, NewIdsView, Report }
import ./impact
import ./requests { Job, Request }
import ./store

pub fn add_routes(edit router: http.Router<Login>) {
  router.change("POST /sets/:id/edits", make_edit)
  router.query("POST /sets/:id/previews", preview_edit)
}

fn make_edit(
  member: Member,
  edit tx: Tx,
  id: Int,
  condition: Condition,
  request: Request,
) -> Report {
  job = request.job()
  set = access.lock_set(edit tx, member, id)
  revision = set.visible.row.revision
  opened = store.open(edit tx, set)
  (after, report) = work_out(opened.contents, revision, condition, job, () => pause(edit tx))
  store.save_edit(edit tx, opened, job, after, report)
  report
}

fn preview_edit(
  member: Member,
  edit tx: Tx,
  id: Int,
  condition: Condition,
  request: Request,
) -> Report {
  job = request.job()
  set = access.find_set(edit tx, member, id)
  before = store.load(edit tx, set)
  (_, report) = work_out(before, set.row.revision, condition, job, () => pause(edit tx))
  report
}

// A batch on a full set can take seconds. Waiting for a statement after each step lets this core's
// other requests run, and keeps Postgres from ending the transaction as idle.
fn pause(edit tx: Tx) { _ = tx.one<Int>("select 1") }

// Every decision about an edit is made here, so a preview can't differ from the real thing.
fn work_out(
  before: Contents,
  revision: Int,
  condition: Condition,
  job: Job,
  after_step: fn() fails error.Error,
) -> (Contents, Report) {
  claim if succeeds {
    condition.based_on is none or condition.based_on == result.1.based_on
  }

  claim if succeeds {
    result.1.is_true_of(before, result.0) and result.1.based_on == revision
  }

  claim if succeeds { job.leads(before, result.0, result.1) }

  condition.check(revision)
  match job {
    :single(change) => {
      (after, created) = before.edited(change)
      report = compare(before, after, revision, NewIdsView.of(created), steps: none)
      (after, report)
    }
    :batch(batch) => {
      (after, reported) = batch.run(before, after_step)
      report = compare(before, after, revision, NewIdsView {}, steps: reported)
      (after, report)
    }
  }
}

// Only the two ends are compared, so what happened between a batch's steps doesn't count.
fn compare(
  before: Contents,
  after: Contents,
  revision: Int,
  take reported: NewIdsView,
  take steps: List<NewIdsView>?,
) -> Report {
  changed = changes.between(before.scene, after.scene)
  Report {
    based_on: revision,
    created: reported.created,
    copies: reported.copies,
    shots: impact.affected_shots(before.side(), after.side(), changed),
    changes: changed,
    steps,
  }
}
