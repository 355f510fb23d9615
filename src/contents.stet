// All that's in a set, and the rules for changing it. `store` saves only what's proved to keep
// them.
import json { Json }
import ./changes { Changes }
import ./edits { Edit, NewIds }
import ./impact { AffectedShot, Side }
import ./quotas
import ./refusals
import ./scene { Scene }
import ./shot_repair
import ./shots { Shots }

pub data Contents { scene: Scene, shots: Shots, next_shot_id: Int }

pub fn Contents.check_quotas(self) {
  quotas.check_objects(@scene.objects.size - 1)
  quotas.check_shots(@shots.size)
  quotas.check_subjects(@shots.map((_, shot) => shot.subjects.size).sum())
}

// Returns what one edit makes of these contents, with its repairs and within the quotas.
pub fn Contents.edited(self, change: Edit) -> (Contents, NewIds) {
  claim if succeeds { result.0.is_edit_of(self, change, result.1) }

  // An id is never used again, even after its object has gone.
  claim if succeeds {
    every id, _ in result.0.scene.objects { @scene.objects.has(id) or id >= @scene.next_id }
  }

  claim if succeeds { result.1.is_from(@scene.next_id) }

  var scene = copy @scene
  created = edits.apply(edit scene, change) catch refusal { fail refusals.explain(refusal) }
  after = Contents {
    shots: shot_repair.repaired(@shots, change, @scene, scene),
    scene,
    next_shot_id: @next_shot_id,
  }

  proof edits.parents_are_explained(change, @scene, after.scene, created)
  proof shot_repair.repair_loses_nothing(after.shots, @shots, change, @scene, after.scene)
  after.check_quotas()
  (after, created)
}

pub data Copied { original: Int, id: Int }

// NewIds as a report shows them. A later step looks a copy up by its original, but a client gets
// the copies as a list.
pub data NewIdsView { created: Int? = none, copies: List<Copied> = [] }

pub fn NewIdsView.of(created: NewIds) -> NewIdsView {
  NewIdsView {
    created: created.id,
    copies: created.copies.map((original, id) => Copied { original, id }),
  }
}

pub data Report is Json {
  based_on: Int,  // The set's revision before the edit. Saving the edit adds one to it.
  created: Int?,
  copies: List<Copied>,
  changes: Changes,
  shots: List<AffectedShot>,
  steps: List<NewIdsView>? = none,  // Only a batch has these.
}

// True if `before` can take this edit, and these contents are just what the edit makes of it.
pub spec fn Contents.is_edit_of(self, before: Contents, change: Edit, created: NewIds) -> Bool {
  opaque

  change.is_valid(before.scene)
    and change.leads(before.scene, @scene, created)
    and @may_follow(before, change)
}

// True if an edit that leads from `before` to these contents harms no lock, pose, aim or shot.
spec fn Contents.may_follow(self, before: Contents, change: Edit) -> Bool {
  change.keeps_locks(before.scene, @scene)
    and change.keeps_locked_spots(before.scene, @scene)
    and change.keeps_poses(before.scene, @scene)
    and change.prunes_only_groups(before.scene, @scene)
    and change.prunes_without_reaiming(before.scene, @scene)
    and change.keeps_aims(before.scene, @scene)
    and shot_repair.are_repaired(@shots, before.shots, change, before.scene, @scene)
    and shot_repair.lose_nothing(@shots, before.shots, before.scene, @scene)
    and @scene.next_id >= before.scene.next_id
    and @next_shot_id == before.next_shot_id
}

// True if this tells of every change and every affected shot, and of no other.
pub spec fn Report.is_true_of(self, before: Contents, after: Contents) -> Bool {
  @changes.are_between(before.scene, after.scene)
    and impact.tells_all(@shots, before.side(), after.side())
}

pub fn Contents.side(self) -> Side { Side { scene: @scene, shots: @shots } }
