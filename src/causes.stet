// Finds why each of a bundle of shots is affected.
part of impact

// Returns, for each slot, whether that object was moved or else reaimed.
fn own_changes_in(slots: Slots, changes: Changes) -> List<Reason?> {
  claim result.size == slots.ids.size
  claim every slot, id in slots.ids {
    result[slot]
      == if changes.moved.has(id) {
        some(Reason.moved)
      } else if changes.reaimed.has(id) {
        some(Reason.reaimed)
      } else {
        none
      }
  }

  var found = List<Reason?>.filled(slots.ids.size, none)
  set_each(slots, edit found, changes.reaimed, :reaimed)
  set_each(slots, edit found, changes.moved, :moved)
  found
}

fn set_each(slots: Slots, edit reasons: List<Reason?>, ids: [Int], reason: Reason) {
  proved require reasons.size == slots.ids.size
  claim reasons.size == slots.ids.size
  claim every slot, id in slots.ids {
    reasons[slot] == if ids.has(id) { some(reason) } else { (old reasons)[slot] }
  }

  for id in ids { reasons[slots.of[id]] = reason }
}

// An object that may be a cause, with the shots of a bundle that did and that do depend on it.
data Suspect { object: Int, did: Mask, does: Mask, own_change: Reason? }

// Traces a bundle of shots on both sides of an edit.
fn suspects_for(
  bundle: [Int],
  before: Side,
  after: Side,
  earlier: Layout,
  later: Layout,
  own_changes: [Reason?],
) -> List<Suspect> {
  proved require bundle.size <= bundle_size
  proved require identical(earlier.scene, before.scene) and identical(later.scene, after.scene)
  proved require identical(earlier.slots, later.slots)
  proved require are_own_changes(earlier.slots, own_changes, before, after)
  claim every at, id in bundle { are_suspects(result, at, before, after, id) }

  (were, are) = (planned(before.shots, bundle), planned(after.shots, bundle))
  (did, does) = (earlier.dependents(were), later.dependents(are))
  suspects = list_suspects(earlier.slots, did, does, own_changes)
  prove every at, id in bundle { are_suspects(suspects, at, before, after, id) } by {
    suspects_suffice(earlier.slots, did, does, own_changes, suspects, at, before, after, id)
  }

  suspects
}

fn affected_among(
  bundle: [Int],
  suspects: [Suspect],
  before: Side,
  after: Side,
) -> List<AffectedShot> {
  proved require bundle.size <= bundle_size
  proved require every at, id in bundle { are_suspects(suspects, at, before, after, id) }
  claim every shot in result { shot.cause_count > 0 and shot.is_explained(before, after) }
  claim every id in bundle {
    if is_affected(before, after, id) {
      any shot in result { shot.id == id }
    }
  }

  var affected = List<AffectedShot>()
  for at, id in bundle {
    shot = tally(id, at, suspects)
    proof tally_explains(shot, at, suspects, before, after)
    if shot.cause_count > 0 { affected.push(shot) }
  }

  affected
}

spec fn are_own_changes(slots: Slots, own_changes: [Reason?], before: Side, after: Side) -> Bool {
  own_changes.size == slots.ids.size and every slot, id in slots.ids {
    own_changes[slot] == own_change_of(before.scene, after.scene, id)
  }
}

proof fn suspects_suffice(
  slots: Slots,
  did: [Mask],
  does: [Mask],
  own_changes: [Reason?],
  suspects: [Suspect],
  at: Int,
  before: Side,
  after: Side,
  shot_id: Int,
) {
  require before.shots.has(shot_id) and after.shots.has(shot_id)
  require slots.traces(did, at, before.scene, before.shots[shot_id])
  require slots.traces(does, at, after.scene, after.shots[shot_id])
  require are_own_changes(slots, own_changes, before, after)
  require has_all_suspects(slots, did, does, own_changes, suspects)
  claim are_suspects(suspects, at, before, after, shot_id)

  prove every id: Int {
    slots.of.has(id) or reason_of(before, after, shot_id, id) is none
  }

  prove every id, slot in slots.of {
    slots.ids[slot] == id
      and reason_of(before, after, shot_id, id)
        == reason_for(has_bit(did[slot], at), has_bit(does[slot], at), own_changes[slot])
  }

  prove every id, slot in slots.of {
    reason_of(before, after, shot_id, id) is none
      or is_suspect(did[slot], does[slot], own_changes[slot])
  }
}

// True if these include every cause of the bundle's shot `at`, and each gives its true reason.
spec fn are_suspects(
  suspects: [Suspect],
  at: Int,
  before: Side,
  after: Side,
  shot_id: Int,
) -> Bool {
  opaque

  (every suspect in suspects {
    suspect.reason(at) == reason_of(before, after, shot_id, suspect.object)
  })
    and every object: Int {
      reason_of(before, after, shot_id, object) is none
        or any suspect in suspects { suspect.object == object }
    }
}

proof fn tally_explains(
  shot: AffectedShot,
  at: Int,
  suspects: [Suspect],
  before: Side,
  after: Side,
) {
  require are_suspects(suspects, at, before, after, shot.id), shot.is_tally_of(at, suspects)
  claim shot.is_explained(before, after)
  claim if is_affected(before, after, shot.id) { shot.cause_count > 0 }
}

fn is_suspect(did: Mask, does: Mask, own_change: Reason?) -> Bool {
  did != does or (did != 0 and own_change is not none)
}

spec fn has_all_suspects(
  slots: Slots,
  did: [Mask],
  does: [Mask],
  own_changes: [Reason?],
  suspects: [Suspect],
) -> Bool {
  opaque

  if did.size != slots.ids.size
      or does.size != slots.ids.size
      or own_changes.size != slots.ids.size {
    return false
  }

  (every suspect in suspects {
    slots.of.get(suspect.object) is some(slot)
      and did.get(slot) == suspect.did
      and does.get(slot) == suspect.does
      and own_changes[slot] == suspect.own_change
  })
    and every slot, id in slots.ids {
      if is_suspect(did[slot], does[slot], own_changes[slot]) {
        any suspect in suspects { suspect.object == id }
      }
    }
}

fn list_suspects(slots: Slots, did: [Mask], does: [Mask], own_changes: [Reason?]) -> List<Suspect> {
  proved require did.size == slots.ids.size
    and does.size == slots.ids.size
    and own_changes.size == slots.ids.size
  claim has_all_suspects(slots, did, does, own_changes, result)

  var found = List<Suspect>()
  for slot, object in slots.ids {
    if is_suspect(did[slot], does[slot], own_changes[slot]) {
      found.push(Suspect {
        object,
        did: did[slot],
        does: does[slot],
        own_change: own_changes[slot],
      })
    }
  }

  found
}

// Counts the causes of the bundle's shot `at`, and lists the first of them.
fn tally(id: Int, at: Int, suspects: [Suspect]) -> AffectedShot {
  proved require 0 <= at < bundle_size
  claim result.id == id and result.is_tally_of(at, suspects)

  var shot = AffectedShot { id, cause_count: 0, causes: [] }
  for suspect in suspects {
    reason = reason_for(has_shot(suspect.did, at), has_shot(suspect.does, at), suspect.own_change)
      else continue
    shot.cause_count += 1
    if shot.causes.size < max_causes { shot.causes.push(Cause { object: suspect.object, reason }) }
  }

  shot
}

spec fn Suspect.reason(self, at: Int) -> Reason? {
  reason_for(has_bit(@did, at), has_bit(@does, at), @own_change)
}

spec fn AffectedShot.is_tally_of(self, at: Int, suspects: [Suspect]) -> Bool {
  opaque

  @causes.size == min(@cause_count, 10)
    and (every cause in @causes {
      any suspect in suspects {
        suspect.object == cause.object and suspect.reason(at) == cause.reason
      }
    })
    and (@cause_count > 10 or every suspect in suspects {
      suspect.reason(at) is none or any cause in @causes { cause.object == suspect.object }
    })
}

fn reason_for(did_depend: Bool, does_depend: Bool, own_change: Reason?) -> Reason? {
  match (did_depend, does_depend) {
    (false, false) => none
    (false, true) => :entered
    (true, false) => :left
    (true, true) => own_change
  }
}
