// A slow, plain version of the rules in SPEC.md, README.md and NOTES.md. It calls none of the
// program's code, and only borrows its types. Unlike a Scene, it keeps relative poses.
import ./changes { Changes }
import ./contents { Copied, NewIdsView, Report }
import ./edits { Edit }
import ./geometry { Point, Pose }
import ./impact { AffectedShot, Cause, Reason }
import ./scene { Aim, Stored }
import ./shots { Shots }

pub data Model { rows: Map<Int, Stored>, shots: Shots, next_id: Int }

pub fn Model.empty() -> Model {
  stage = Stored { name: "stage", kind: :group, parent: 0, local: Pose {}, prop: none, aim: none }
  Model { rows: Map.of_pairs([(0, stage)]), shots: Map(), next_id: 1 }
}

fn turned(pose: Pose, times: Int) -> Pose {
  if times == 0 { return pose }
  turned(Pose { x: -pose.y, y: pose.x, z: pose.z, turns: (pose.turns + 1) % 4 }, times - 1)
}

fn shifted(pose: Pose, by: Pose, sign: Int) -> Pose {
  Pose { ..pose, x: pose.x + sign * by.x, y: pose.y + sign * by.y, z: pose.z + sign * by.z }
}

// Takes a pose that's relative to an object out to the stage, a parent at a time.
fn Model.outward(self, id: Int, pose: Pose) -> Pose {
  if id == 0 { return pose }
  row = @rows[id]
  @outward(row.parent, shifted(turned(pose, row.local.turns), row.local, 1))
}

fn Model.inward(self, id: Int, pose: Pose) -> Pose {
  if id == 0 { return pose }
  row = @rows[id]
  turned(shifted(@inward(row.parent, pose), row.local, -1), 4 - row.local.turns)
}

pub fn Model.pose(self, id: Int) -> Pose { @outward(id, Pose {}) }

pub fn Model.spot(self, id: Int) -> Pose? {
  aim = try @rows[id].aim
  Pose {
    ..@outward(aim.target, Pose { x: aim.offset.x, y: aim.offset.y, z: aim.offset.z }),
    turns: 0,
  }
}

fn Model.holds(self, outer: Int, inner: Int) -> Bool {
  inner == outer or (inner != 0 and @holds(outer, @rows[inner].parent))
}

pub fn Model.ids(self) -> List<Int> { @rows.keys().sorted() }

fn Model.can_edit(self, id: Int) -> Bool { id != 0 and @rows.has(id) }

// Returns none if the edit should be refused.
pub fn Model.after(self, change: Edit) -> Model? {
  var next = copy self
  match change {
    :add(new) => {
      if not @rows.has(new.parent) { return none }
      next.rows[@next_id] = Stored {
        name: new.name,
        kind: new.kind,
        parent: new.parent,
        local: new.at,
        prop: none,
        aim: none,
      }

      next.next_id += 1
    }
    :rename(it) => if @can_edit(it.object) {
      next.rows[it.object].name = it.name
    } else {
      return none
    }
    :lock(it) => if @can_edit(it.object) and (@rows[it.object].prop else it.prop) == it.prop {
      next.rows[it.object].prop = it.prop
    } else {
      return none
    }
    :unlock(it) => if @can_edit(it.object) { next.rows[it.object].prop = none } else { return none }
    :move(it) => if @can_edit(it.object) { next.rows[it.object].local = it.to } else { return none }
    :aim(it) => {
      if not @can_aim(it.object) or not @rows.has(it.target) or it.target == it.object {
        return none
      }

      next.rows[it.object].aim = Aim { target: it.target, offset: it.offset }
    }
    :clear_aim(it) => if @can_aim(it.object) {
      next.rows[it.object].aim = none
    } else {
      return none
    }
    :reparent(it) => {
      if not @rows.has(it.parent) { return none }
      for id in it.objects {
        if not @can_edit(id) or @holds(id, it.parent) { return none }
        next.put_under(id, it.parent)
      }

      for shot_id, shot in @shots {
        if shot.subjects.any(subject => next.holds(subject, it.parent)) { continue }
        next.shots[shot_id].subjects.extend(
          it.objects.filter(id => shot.subjects.any(subject => @holds(subject, id)))
        )
      }
    }
    :dissolve(it) => {
      if not @can_edit(it.object) or @rows[it.object].kind != :group { return none }
      children = @ids().filter(id => @rows[id].parent == it.object)
      for id in children { next.put_under(id, @rows[it.object].parent) }
      for _, edit shot in next.shots {
        if shot.subjects.has(it.object) { shot.subjects.extend(children) }
      }

      next.delete(it.object)
    }
    :delete(it) => if @can_edit(it.object) { next.delete(it.object) } else { return none }
    :prune(it) => {
      if not @rows.has(it.object) { return none }
      for id in @ids() {
        is_inside = id != it.object and @holds(it.object, id)
        is_kept = @ids().any(inner => @is_mark(inner) and @holds(id, inner))
        if is_inside and @is_empty_group(id) and not is_kept and next.rows.has(id) {
          next.delete(id)
        }
      }
    }
    :duplicate(it) => {
      if not @can_edit(it.object) or not @rows.has(it.parent else 0) { return none }
      next.duplicate(it.object)
      root = @next_id + @ids().count(id => id < it.object and @holds(it.object, id))
      if it.parent is some(parent) { next.put_under(root, parent) }
      if it.at is some(local) { next.rows[root].local = local }
    }
  }

  for id, row in @rows {
    is_excused = change is :move(it) and it.object == id and it.prop_moved
    if row.prop is none or is_excused { continue }
    if not next.rows.has(id) or next.pose(id) != @pose(id) { return none }

    is_aimed_by_name = (change is :aim(aim) and aim.object == id)
      or (change is :clear_aim(clear) and clear.object == id)
    if not is_aimed_by_name and next.spot(id) != @spot(id) { return none }
  }

  for id in next.ids() {
    Pose { x, y, z, .. } = next.pose(id)
    if [x, y, z].any(length => length.abs() > 1000 * 1000 * 1000) { return none }
  }

  next
}

fn Model.can_aim(self, id: Int) -> Bool { @can_edit(id) and @rows[id].kind is :light | :camera }

fn Model.is_empty_group(self, id: Int) -> Bool {
  @rows[id].kind == :group
    and not @rows.any((inner, row) => row.kind is :scenery | :light | :camera and @holds(id, inner))
}

fn Model.is_mark(self, id: Int) -> Bool {
  @rows[id].prop is not none or @rows.any((_, row) => row.aim?.target == id)
}

fn Model.put_under(edit self, id: Int, parent: Int) {
  @rows[id].local = @inward(parent, @pose(id))
  @rows[id].parent = parent
}

fn Model.delete(edit self, root: Int) {
  (gone, heir) = (@ids().filter(id => @holds(root, id)), @rows[root].parent)
  for id in @ids() {
    if @rows[id].aim is some(aim) and gone.has(aim.target) and @spot(id) is some(spot) {
      Pose { x, y, z, .. } = @inward(heir, spot)
      @rows[id].aim = Aim { target: heir, offset: Point { x, y, z } }
    }
  }

  @rows.retain((id, _) => not gone.has(id))
  for _, edit shot in @shots {
    shot.subjects.retain(id => not gone.has(id))
    if shot.camera is some(camera) and gone.has(camera) { shot.camera = none }
  }
}

fn Model.duplicate(edit self, root: Int) {
  (originals, first) = (@ids().filter(id => @holds(root, id)), @next_id)
  for at, id in originals {
    var row = Stored { ..copy @rows[id], prop: none }
    if originals.find(row.parent) is some(found) { row.parent = first + found }
    if row.aim is some(aim) and originals.find(aim.target) is some(found) {
      row.aim = Aim { ..aim, target: first + found }
    }

    @rows[first + at] = row
  }

  @next_id += originals.size
}

fn Model.depends_on(self, shot_id: Int, id: Int) -> Bool {
  row = @rows.get(id) else return false
  shot = @shots[shot_id]
  if shot.camera == id or shot.subjects.has(id) { return true }

  var roots = shot.subjects.keys()
  if shot.camera is some(camera) {
    roots.push(camera)
    if @rows[camera].aim is some(aim) { roots.push(aim.target) }
  }

  covered = @ids().filter(other => roots.any(root => @holds(root, other)))
  aim = row.aim else Aim { target: 0 }
  (row.kind is :scenery | :light and covered.has(id))
    or (row.kind == :light and covered.any(other => @holds(aim.target, other)))
}

fn Model.causes(self, next: Model, shot_id: Int) -> List<Cause> {
  List.filled_by(next.next_id, id => id).filter_map(object => {
    (did, does) = (@depends_on(shot_id, object), next.depends_on(shot_id, object))
    reason: Reason = if did != does {
      if does { :entered } else { :left }
    } else if did and @pose(object) != next.pose(object) {
      :moved
    } else if did and @is_reaimed(next, object) {
      :reaimed
    } else {
      return none
    }

    Cause { object, reason }
  })
}

fn Model.is_reaimed(self, next: Model, id: Int) -> Bool {
  @rows[id].aim != next.rows[id].aim or @spot(id) != next.spot(id)
}

// Returns the report of the edit that led to `next`.
pub fn Model.report(self, change: Edit, next: Model, based_on: Int) -> Report {
  added = next.ids().filter(id => not @rows.has(id))
  originals = @ids().filter(id => change is :duplicate(it) and @holds(it.object, id))
  Report {
    ..@compared_with(next, based_on),
    created: added.first_where(id => @rows.has(next.rows[id].parent)),
    copies: List.filled_by(originals.size, at => Copied { original: originals[at], id: added[at] }),
  }
}

// Returns the report of the batch that led to `next`, given what each of its steps created.
pub fn Model.batch_report(self, steps: List<NewIdsView>, next: Model, based_on: Int) -> Report {
  Report { ..@compared_with(next, based_on), steps }
}

fn Model.compared_with(self, next: Model, based_on: Int) -> Report {
  (added, kept) =
    (next.ids().filter(id => not @rows.has(id)), @ids().filter(id => next.rows.has(id)))
  Report {
    based_on,
    created: none,
    copies: [],
    changes: Changes {
      added,
      removed: @ids().filter(id => not next.rows.has(id)),
      regrouped: kept.filter(id => @rows[id].parent != next.rows[id].parent),
      moved: kept.filter(id => @pose(id) != next.pose(id)),
      reaimed: kept.filter(id => @is_reaimed(next, id)),
    },
    shots: @shots.keys().sorted().filter_map(id => {
      causes = @causes(next, id)
      if causes.is_empty() { return none }
      AffectedShot { id, cause_count: causes.size, causes: copy causes.first_items(10) }
    }),
  }
}
