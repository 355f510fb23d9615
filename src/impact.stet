// Finds the shots that an edit affects.
//
// A shot is affected if it gains or loses an object that it depends on, or if one of those is moved
// or reaimed.
import json { Json }
import ./changes { Changes, is_moved, is_reaimed }
import ./scene { Scene }
import ./shots { Shots }
import ./tracing { Layout, Mask, Slots, bundle_size, bundles_of, depends_on, has_shot, planned }

part causes

pub type Reason = entered | left | moved | reaimed
pub data Cause { object: Int, reason: Reason }

// `causes` has only the first few, by id, since moving a whole set could list it for every shot.
pub data AffectedShot { id: Int, cause_count: Int, causes: List<Cause> }
pub AffectedShot is Json

const max_causes = 10

// A scene and its shots, on one side of an edit.
pub data Side { scene: read Scene, shots: read Shots }

// Returns how an object makes an edit affect a shot, if it does.
spec fn reason_of(before: Side, after: Side, shot_id: Int, object: Int) -> Reason? {
  was = try before.shots.get(shot_id)
  now = try after.shots.get(shot_id)
  (did, does) = (depends_on(before.scene, was, object), depends_on(after.scene, now, object))
  if did != does {
    return if does { :entered } else { :left }
  }

  if did { own_change_of(before.scene, after.scene, object) } else { none }
}

spec fn own_change_of(before: Scene, after: Scene, id: Int) -> Reason? {
  if is_moved(before, after, id) {
    :moved
  } else if is_reaimed(before, after, id) {
    :reaimed
  } else {
    none
  }
}

spec fn is_affected(before: Side, after: Side, shot_id: Int) -> Bool {
  opaque

  any object: Int { reason_of(before, after, shot_id, object) is not none }
}

// True if each listed cause is a real one, and none is left out unless the list is full.
spec fn AffectedShot.is_explained(self, before: Side, after: Side) -> Bool {
  opaque

  @causes.size == min(@cause_count, 10)
    and (every cause in @causes { reason_of(before, after, @id, cause.object) == cause.reason })
    and (@cause_count > 10 or every object: Int {
      reason_of(before, after, @id, object) is none
        or any cause in @causes { cause.object == object }
    })
}

// True if `told` has every shot that's affected, and no other.
pub spec fn tells_all(told: [AffectedShot], before: Side, after: Side) -> Bool {
  (every shot in told { shot.cause_count > 0 and shot.is_explained(before, after) })
    and every id, _ in before.shots {
      if is_affected(before, after, id) {
        any shot in told { shot.id == id }
      }
    }
}

pub fn affected_shots(before: Side, after: Side, changes: Changes) -> List<AffectedShot> {
  proved require changes.are_between(before.scene, after.scene)
  claim tells_all(result, before, after)

  slots = Slots.numbering((before.scene.objects.keys() + changes.added).sorted())
  (earlier, later) = (Layout.of(before.scene, slots), Layout.of(after.scene, slots))
  own_changes = own_changes_in(slots, changes)

  bundles = bundles_of(before.shots)
  var affected = List<AffectedShot>()
  for done, bundle in bundles {
    invariant every traced in bundles[..done] {
      every id in traced {
        if is_affected(before, after, id) {
          any shot in affected { shot.id == id }
        }
      }
    }

    suspects = suspects_for(bundle, before, after, earlier, later, own_changes)
    affected.append(affected_among(bundle, suspects, before, after))
  }

  affected
}
