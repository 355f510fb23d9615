// Who is calling, and which rows they may reach. A statement takes each table from one of these
// functions. One server is for one crew, whose members all see every set.

import error
import json { Json }
import keys
import sql { Row }
import server/auth
import server/db { Tx }
import server/http { SignedIn, Staff }
import server/row_ids { Id }
import server/tables
import server/verbs

// ## Callers

// In order of rank, since the library knows a role by its number.
pub type Role = artist | supervisor | admin
pub Role is Json
pub Role is Row

// An account, and the token that it signed in with. The first admin's isn't stored, so it's none.
pub type Login { pub readonly account: Int, token_hash: [u8; 32]? }

pub type Member = SignedIn<Login>
pub type Admin = Staff<Login>

// A caller who is a supervisor or an admin.
pub type Supervisor = verbs.HasRole<Login, 1>
expect Int(Role.supervisor) == 1

// The first migration adds this account, which is an admin.
pub const admin_id = 1

data TokenOwner is Row { id: Int, role: Role }

// The admin's token is a setting. Every other is stored, as its hash.
pub fn sign_in(request: http.SignInRequest, admin_token: keys.Key) -> auth.SignIn<Login> {
  proof = auth.verify_key("ADMIN_TOKEN", request.bearer(), admin_token) catch e {
    return auth.key_unavailable(e)
  }

  if proof is not none {
    admin = Login { account: admin_id, token_hash: none }
    return auth.by_proof_lookup_with_id(proof, _ => :found(admin, Int(Role.admin)), account_of)
  }

  found = auth.by_hash_with_id(request.bearer(), find_login, account_of)

  // A body can be held back until its token has been replaced. `:down` has the library wait for the
  // body, and then ask again.
  if found is :known(_) and request.with_body() is none { :down } else { found }
}

fn find_login(take hash: [u8; 32]) -> auth.LookupResult<Login> {
  owner = Accounts.whole().find_by_token<TokenOwner>("token_hash", hash) else return :unknown
  :found(Login { account: owner.id, token_hash: hash }, Int(owner.role))
}

fn account_of(login: Login) -> Text { "{login.account}" }

// ## Tokens that are replaced during a request

// Fails with 401 if the caller's token has been replaced since they signed in.
fn check_token(edit tx: Tx, member: Member) {
  hash = member.id.token_hash else return
  own = Accounts.readable(member.owner())
  if tx.one<Int>("select id from {own} where token_hash = {hash}") is none {
    fail error.new(401, "sign in to do this")
  }
}

// Checks the caller's token, and keeps it from being replaced until this transaction ends. Every
// function here that gives out rows to write calls this first. A replacement waits for it, so call
// those only when there's nothing left to do but save.
//
// It's an advisory lock because those are granted in turn. Shared locks on a row can overtake a
// writer for ever.
fn hold_token(edit tx: Tx, member: Member) {
  if member.id.token_hash is none { return }
  id = member.id.account
  tx.execute("select pg_advisory_xact_lock_shared(hashtextextended({token_lock}, {id}))")
  check_token(edit tx, member)
}

// This is hashed with an account's id. Advisory locks belong to the whole database, so it includes
// the schema.
const token_lock: Sql = "current_schema() || ' token'"

// ## Tables

pub type Accounts {}

Accounts is tables.OfMember {
  name = "account"
  member_column = "id"
}

// All that the crew may see of an account.
pub data Profile { id: Int, name: Text, role: Role }
pub Profile is Json
pub Profile is Row

pub fn profiles(_: Member) -> sql.Rows<Profile> { Accounts.whole().any_owner_read<Profile>("true") }

// To change a token, use `lock_account` instead.
pub fn writable_accounts(edit tx: Tx, admin: Admin) -> sql.Writable<Accounts, sql.Everyone> {
  hold_token(edit tx, http.caller_of_staff(admin))
  Accounts.whole().for_staff(admin)
}

// Returns one account's row, once the writes that hold its token have ended. Later ones wait for
// this transaction. The two tokens are locked in order of id, so two admins can't deadlock.
pub fn lock_account(edit tx: Tx, admin: Admin, id: Int) -> sql.Writable<Accounts, sql.Everyone> {
  if admin.id.account < id { hold_token(edit tx, http.caller_of_staff(admin)) }
  tx.execute("select pg_advisory_xact_lock(hashtextextended({token_lock}, {id}))")
  writable_accounts(edit tx, admin).where("id = {id}")
}

pub type Sets {}
Sets is tables.Shared { name = "film_set" }

pub Sets is row_ids.Table {
  Key = Int
  fn column() -> row_ids.Column { Sets.whole().ids_in("id") }
}

pub fn sets(_: Member) -> sql.Rows<Sets> { Sets.rows().read_only() }

pub fn writable_sets(edit tx: Tx, member: Member) -> sql.Writable<Sets, sql.Everyone> {
  hold_token(edit tx, member)
  Sets.rows()
}

pub type Objects {}

Objects is tables.Shared {
  name = "object"
  fixed = ["set_id", "id"]
}

pub type ShotRows {}

ShotRows is tables.Shared {
  name = "shot"
  fixed = ["set_id", "id"]
}

pub type History {}

History is tables.Shared {
  name = "history"
  fixed = ["set_id", "revision"]
}

// ## One set's rows

pub data SetRow is Row {
  id: Int,
  name: Text,
  revision: Int,
  next_object_id: Int,
  next_shot_id: Int,
}

// A set that exists, and that the caller may read.
pub type VisibleSet { pub readonly row: SetRow }

pub fn find_set(edit tx: Tx, member: Member, id: Int) -> VisibleSet {
  VisibleSet { row: error.found(tx.find<SetRow>(sets(member), id)) }
}

pub fn VisibleSet.objects(self) -> sql.Rows<Objects> {
  Objects.rows().where("set_id = {@row.id}").read_only()
}

pub fn VisibleSet.shots(self) -> sql.Rows<ShotRows> {
  ShotRows.rows().where("set_id = {@row.id}").read_only()
}

pub fn VisibleSet.history(self) -> sql.Rows<History> {
  History.rows().where("set_id = {@row.id}").read_only()
}

// A set that no other transaction can change until this one ends. Only this leads to a set's
// contents to write, so its changes take turns, and each sees what the last one left.
pub type LockedSet { pub readonly visible: VisibleSet, by: Member }

pub fn lock_set(edit tx: Tx, member: Member, id: Int) -> LockedSet {
  row = error.found(tx.find_for_update<SetRow>(Sets.rows(), id))

  // The wait may have been long. Someone who was shut out meanwhile doesn't get their turn.
  check_token(edit tx, member)
  LockedSet { visible: VisibleSet { row }, by: member }
}

// A locked set whose change is ready to be saved, under a token that's held until it has been.
pub type WritableSet { pub readonly row: SetRow, pub readonly author: Int }

pub fn LockedSet.writable(self, edit tx: Tx) -> WritableSet {
  hold_token(edit tx, @by)
  WritableSet { row: @visible.row, author: @by.id.account }
}

pub fn WritableSet.own_row(self) -> sql.Writable<Sets, sql.Everyone> {
  Sets.rows().where("id = {@row.id}")
}

pub fn WritableSet.objects(self) -> sql.Writable<Objects, sql.Everyone> {
  Objects.rows().where("set_id = {@row.id}")
}

pub fn WritableSet.shots(self) -> sql.Writable<ShotRows, sql.Everyone> {
  ShotRows.rows().where("set_id = {@row.id}")
}

pub fn WritableSet.history(self) -> sql.Writable<History, sql.Everyone> {
  History.rows().where("set_id = {@row.id}")
}
