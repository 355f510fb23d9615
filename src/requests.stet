// What an artist sends to edit a set, which is one edit or a batch of them.
import json { Json, RawJson }
import ./batches { Batch }
import ./contents { Contents, Report }
import ./edits { Add, AimAt, Duplicate, Edit, Lock, Move, NewIds, OneObject, Rename, Reparent }

// One field says both whether it's a batch and which edit it is, so this repeats the cases of Edit.
pub type Request =
  | add(Add)
  | rename(Rename)
  | move(Move)
  | reparent(Reparent)
  | duplicate(Duplicate)
  | dissolve(OneObject)
  | delete(OneObject)
  | prune(OneObject)
  | aim(AimAt)
  | clear_aim(OneObject)
  | lock(Lock)
  | unlock(OneObject)
  | batch(Batch)

pub Request is Json { tag = :member("op") }

pub type Job = single(Edit) | batch(Batch)

// Fails if it's malformed in a way that the types don't catch.
pub fn Request.job(self) -> Job {
  match self {
    :add(it) => :single(:add(it))
    :rename(it) => :single(:rename(it))
    :move(it) => :single(:move(it))
    :reparent(it) => :single(:reparent(it))
    :duplicate(it) => :single(:duplicate(it))
    :dissolve(it) => :single(:dissolve(it))
    :delete(it) => :single(:delete(it))
    :prune(it) => :single(:prune(it))
    :aim(it) => :single(:aim(it))
    :clear_aim(it) => :single(:clear_aim(it))
    :lock(it) => :single(:lock(it))
    :unlock(it) => :single(:unlock(it))
    :batch(batch) => {
      batch.check_labels()
      :batch(batch)
    }
  }
}

// Returns the request that asks for this job.
pub fn Job.json(self) -> RawJson {
  match self {
    :single(change) => json.encode_raw(change)
    :batch(batch) => json.encode_raw(Request.batch(batch))
  }
}

// True if `before` can take this job, and `after` is just what its edits make of that, with no
// harm to a lock, a pose, an aim or a shot. The report has the ids of what they created.
pub spec fn Job.leads(self, before: Contents, after: Contents, report: Report) -> Bool {
  match self {
    :single(change) => any created: NewIds {
      created.id == report.created and after.is_edit_of(before, change, created)
    }
    :batch(batch) => report.steps is some(reported)
      and batch.leads(before, after, reported)
      and batch.is_harmless(before.scene, after.scene)
  }
}
