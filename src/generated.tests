// Generates sets, shots and edits, for the tests that compare the program with the model.
import ./edits { Add, AimAt, Duplicate, Edit, Lock, Move, OneObject, Rename, Reparent }
import ./geometry { Pose, Turns }
import ./scene { Kind, reach }

// Chooses among the objects that exist, and one that doesn't.
pub type Pick = u8

fn pick(ids: [Int], choice: Pick) -> Int { ids.get(Int(choice) % (ids.size + 1)) else -1 }
fn pick_existing(ids: [Int], choice: Pick) -> Int { ids[Int(choice) % ids.size] }

pub data Near { x: i8, y: i8, z: i8, turns: Turns }

fn Near.pose(self) -> Pose { Pose { x: @x, y: @y, z: @z, turns: @turns } }

// Shifts a pose to about the edge of what's in reach, so that some edits pass it.
fn Near.far_pose(self) -> Pose { Pose { ..@pose(), x: reach + @x } }

// Only a capital tells the first two apart.
pub table Prop | text: Str {
  real         | "real"
  capitalized  | "Real"
  other        | "other"
}

// An edit that's drawn at random, before there are any objects for it to name.
pub type DrawnEdit =
  | add(Kind, Pick, Near)
  | add_far(Kind, Pick, Near)
  | rename(Pick)
  | move(Pick, Near, Bool)
  | move_far(Pick, Near)
  | reparent(Pick, Pick, Pick)
  | duplicate(Pick, Pick?, Near?)
  | duplicate_far(Pick, Near)
  | dissolve(Pick)
  | delete(Pick)
  | prune(Pick)
  | aim(Pick, Pick, Near)
  | clear_aim(Pick)
  | lock(Pick, Prop)
  | unlock(Pick)

pub type DrawnEdits = List<DrawnEdit> where it.size <= 16

pub fn DrawnEdit.edit_of(self, ids: [Int]) -> Edit {
  match self {
    :add(kind, parent, at) =>
      :add(Add { name: "new", kind, parent: pick(ids, parent), at: at.pose() })
    :add_far(kind, parent, at) =>
      :add(Add { name: "far", kind, parent: pick(ids, parent), at: at.far_pose() })
    :rename(id) => :rename(Rename { object: pick(ids, id), name: "renamed" })
    :move(id, to, prop_moved) => :move(Move { object: pick(ids, id), to: to.pose(), prop_moved })
    :move_far(id, to) => :move(Move { object: pick(ids, id), to: to.far_pose() })
    :reparent(a, b, parent) =>
      :reparent(Reparent { objects: [pick(ids, a), pick(ids, b)], parent: pick(ids, parent) })
    :duplicate(id, parent, at) => :duplicate(Duplicate {
      object: pick(ids, id),
      parent: parent.map(choice => pick(ids, choice)),
      at: at.map(near => near.pose()),
    })
    :duplicate_far(id, at) => :duplicate(Duplicate { object: pick(ids, id), at: at.far_pose() })
    :dissolve(id) => :dissolve(OneObject { object: pick(ids, id) })
    :delete(id) => :delete(OneObject { object: pick(ids, id) })
    :prune(id) => :prune(OneObject { object: pick(ids, id) })
    :aim(id, target, offset) => :aim(AimAt {
      object: pick(ids, id),
      target: pick(ids, target),
      offset: offset.pose().position(),
    })
    :clear_aim(id) => :clear_aim(OneObject { object: pick(ids, id) })
    :lock(id, prop) => :lock(Lock { object: pick(ids, id), prop: prop.text })
    :unlock(id) => :unlock(OneObject { object: pick(ids, id) })
  }
}

pub data Piece { kind: Kind, parent: Pick, at: Near, target: Pick?, offset: Near }
pub data Take { camera: Pick, subjects: (Pick?, Pick?) }

// A set of any shape. Its sizes are fixed, since generated lists tend to be too short to nest.
pub data Dressing { pieces: [Piece; 8], locked: Pick?, takes: [Take; 3] }

pub data Planned { camera: Int, subjects: List<Int> }

// Returns the edits that build the set, all of which are valid, and then its shots.
pub fn Dressing.opening(self) -> (List<Edit>, List<Planned>) {
  // The last piece is always a camera, so that there can be shots.
  var pieces = copy @pieces[..]
  pieces[pieces.size - 1].kind = :camera

  ids = List.filled_by(pieces.size + 1, id => id)
  var adds = List<Edit>(), links = List<Edit>(), cameras = List<Int>()
  for at, piece in pieces {
    (id, parent) = (at + 1, pick_existing(ids[..at + 1], piece.parent))
    adds.push(:add(Add { name: "piece {id}", kind: piece.kind, parent, at: piece.at.pose() }))
    if piece.kind == :camera { cameras.push(id) }
    if piece.kind is :light | :camera and piece.target is some(choice) {
      target = pick_existing(ids.filter(other => other != id), choice)
      links.push(:aim(AimAt { object: id, target, offset: piece.offset.pose().position() }))
    }
  }

  if @locked is some(choice) {
    links.push(:lock(Lock { object: pick_existing(ids[1..], choice), prop: "real" }))
  }

  planned = @takes.map(each_take => Planned {
    camera: pick_existing(cameras, each_take.camera),
    subjects: [each_take.subjects.0, each_take.subjects.1].filter_map(
      subject => subject.map(choice => pick_existing(ids, choice))
    ),
  })

  (adds + links, planned)
}
