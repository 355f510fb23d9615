// The routes that edit a set, or say what an edit would do.
import error
import json { Json }
import server/db { Tx }
import server/http { SignedIn }
import server/verbs { Verbs }
import ./access
import ./changes { Changes }
import ./edits { Edit }
import ./history
import ./impact { AffectedShot, Side }
import ./refusals
import ./shots
import ./store { Contents }

pub fn add_routes(edit router: http.Router<Text>) {
  router.change("POST /sets/:id/edits", make_edit)
  router.query("POST /sets/:id/previews", preview_edit)
}

pub data Copied { original: Int, id: Int }

pub data Report is Json {
  based_on: Int,  // The set's revision before the edit. Saving the edit adds one to it.
  created: Int?,
  copies: List<Copied>,
  changes: Changes,
  shots: List<AffectedShot>,
}

// A client passes a preview's `based_on`, so that the edit can't do anything that wasn't previewed.
data Condition { based_on: Int? = none }
Condition is http.Query { null_is_none = false }

fn make_edit(
  member: SignedIn<Text>,
  edit tx: Tx,
  id: Int,
  condition: Condition,
  change: Edit,
) -> Report {
  set = access.lock_set(edit tx, member, id)
  revision = set.visible.row.revision
  if condition.based_on is some(expected) and expected != revision {
    fail error.conflict("the set is now at revision {revision}", code: "stale")
  }

  before = store.load(edit tx, set.visible)
  (after, report) = work_out(before, revision, change)
  store.save(edit tx, set, before, after)
  history.record(edit tx, set, member, history.Entry {
    revision: revision + 1,
    shot_ids: report.shots.map(shot => shot.id),
    request: json.encode_raw(change),
    report: json.encode_raw(report),
  })

  report
}

fn preview_edit(member: SignedIn<Text>, edit tx: Tx, id: Int, change: Edit) -> Report {
  set = access.find_set(edit tx, member, id)
  (_, report) = work_out(store.load(edit tx, set), set.row.revision, change)
  report
}

// Every decision about an edit is made here, so a preview can't differ from the real thing.
fn work_out(before: Contents, revision: Int, change: Edit) -> (Contents, Report) {
  var scene = copy before.scene
  created = edits.apply(edit scene, change) catch refusal { fail refusals.explain(refusal) }
  after = Contents {
    shots: shots.repaired(before.shots, before.scene, scene),
    scene,
    next_shot_id: before.next_shot_id,
  }

  after.check_quotas()
  changed = changes.between(before.scene, after.scene)
  report = Report {
    based_on: revision,
    created: created.id,
    copies: created.copies.map((original, id) => Copied { original, id }),
    shots: impact.affected_shots(side(before), side(after), changed),
    changes: changed,
  }

  (after, report)
}

fn side(contents: Contents) -> Side { Side { scene: contents.scene, shots: contents.shots } }
