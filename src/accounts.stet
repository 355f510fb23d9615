// Admins add accounts, and hand out their tokens. The whole crew can list them.
import error
import json { Json }
import sql { Row }
import server/auth
import server/db { Page, Tx }
import server/http { Created }
import server/owned
import server/row
import server/verbs { Verbs }
import ./access { Admin, Login, Member, Profile, Role }
import ./names { Name }

pub fn add_routes(edit router: http.Router<Login>) {
  router.read("GET /accounts", list_accounts)
  router.change("POST /accounts", add_account)

  // A token is never stored, so a retry can't be sent the same one. It gets a new one.
  router.change("POST /accounts/:id/token", replace_token, key: :ignored)
}

fn list_accounts(member: Member, paging: owned.Wanted<100>) -> Page<Profile> {
  db.page<Profile>(access.profiles(member), "id", paging.page())
}

data NewAccount is Json { name: Name, role: Role }
data Added is Json, Row { id: Int }

fn add_account(admin: Admin, edit tx: Tx, new: NewAccount) -> Created<Added> {
  accounts = access.writable_accounts(edit tx, admin)
  Created(
    row.required(
      tx.execute_one<Added>(
        "insert into {accounts} (name, role) values ({new.name}, {new.role}) returning *"
      )
    )
  )
}

// The account's last token stops working. `must_change` fails with 404 if no row matches.
fn replace_token(admin: Admin, edit tx: Tx, id: Int) -> http.Response {
  if id == access.admin_id {
    fail error.conflict("to replace this token, change ADMIN_TOKEN", code: "token_is_a_setting")
  }

  account = access.lock_account(edit tx, admin, id)
  token = auth.new_token()
  tx.must_change("update {account} set token_hash = {token.hash}")
  http.json_with_token(201, "token", token)
}
