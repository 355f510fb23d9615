// Who is calling, and which rows they may reach. A statement takes each table from one of these
// functions. One server is for one crew, whose members all see every set.

import error
import json { Json }
import keys
import sql { Row }
import server/auth
import server/db { Tx }
import server/http { SignedIn, Staff }
import server/row_ids { Id }
import server/tables
import server/verbs

// ## Callers

// In order of rank, since the library knows a role by its number.
pub type Role = artist | supervisor | admin
pub Role is Json
pub Role is Row

// A caller who is a supervisor or an admin.
pub type Supervisor = verbs.HasRole<Text, 1>
expect Int(Role.supervisor) == 1

// The first migration adds this account, which is an admin.
pub const admin_id = 1

data TokenOwner is Row { id: Int, role: Role }

// The admin's token is a setting. Every other is stored, as its hash.
pub fn sign_in(request: http.SignInRequest, admin_token: keys.Key) -> auth.SignIn<Text> {
  proof = auth.verify_key("ADMIN_TOKEN", request.bearer(), admin_token) catch e {
    return auth.key_unavailable(e)
  }

  if proof is not none {
    return auth.by_proof_lookup(proof, _ => :found("{admin_id}", Int(Role.admin)))
  }

  auth.by_hash(request.bearer(), hash => {
    owner = Accounts.whole().find_by_token<TokenOwner>("token_hash", hash) else return :unknown
    :found("{owner.id}", Int(owner.role))
  })
}

// ## Tables

pub type Accounts {}

Accounts is tables.OfMember {
  name = "account"
  member_column = "id"
}

pub fn accounts_for_admin(admin: Staff<Text>) -> sql.Writable<Accounts, sql.Everyone> {
  Accounts.whole().for_staff(admin)
}

pub type Sets {}
Sets is tables.Shared { name = "film_set" }

pub Sets is row_ids.Table {
  Key = Int
  fn column() -> row_ids.Column { Sets.whole().ids_in("id") }
}

pub fn sets(_: SignedIn<Text>) -> sql.Rows<Sets> { Sets.rows().read_only() }
pub fn writable_sets(_: SignedIn<Text>) -> sql.Writable<Sets, sql.Everyone> { Sets.rows() }

pub type Objects {}

Objects is tables.Shared {
  name = "object"
  fixed = ["set_id", "id"]
}

pub type ShotRows {}

ShotRows is tables.Shared {
  name = "shot"
  fixed = ["set_id", "id"]
}

pub type History {}

History is tables.Shared {
  name = "history"
  fixed = ["set_id", "revision"]
}

// ## One set's rows

pub data SetRow is Row {
  id: Int,
  name: Text,
  revision: Int,
  next_object_id: Int,
  next_shot_id: Int,
}

// A set that exists, and that the caller may read.
pub type VisibleSet { pub readonly row: SetRow }

pub fn find_set(edit tx: Tx, member: SignedIn<Text>, id: Int) -> VisibleSet {
  VisibleSet { row: error.found(tx.find<SetRow>(sets(member), id)) }
}

pub fn VisibleSet.objects(self) -> sql.Rows<Objects> {
  Objects.rows().where("set_id = {@row.id}").read_only()
}

pub fn VisibleSet.shots(self) -> sql.Rows<ShotRows> {
  ShotRows.rows().where("set_id = {@row.id}").read_only()
}

pub fn VisibleSet.history(self) -> sql.Rows<History> {
  History.rows().where("set_id = {@row.id}").read_only()
}

// A set that no other transaction can change until this one ends. Only this gives out a set's
// contents to write, so its changes take turns, and each sees what the last one left.
pub type LockedSet { pub readonly visible: VisibleSet }

pub fn lock_set(edit tx: Tx, member: SignedIn<Text>, id: Int) -> LockedSet {
  LockedSet {
    visible: VisibleSet { row: error.found(tx.find_for_update<SetRow>(writable_sets(member), id)) },
  }
}

pub fn LockedSet.own_row(self) -> sql.Writable<Sets, sql.Everyone> {
  Sets.rows().where("id = {@visible.row.id}")
}

pub fn LockedSet.objects(self) -> sql.Writable<Objects, sql.Everyone> {
  Objects.rows().where("set_id = {@visible.row.id}")
}

pub fn LockedSet.shots(self) -> sql.Writable<ShotRows, sql.Everyone> {
  ShotRows.rows().where("set_id = {@visible.row.id}")
}

pub fn LockedSet.history(self) -> sql.Writable<History, sql.Everyone> {
  History.rows().where("set_id = {@visible.row.id}")
}
