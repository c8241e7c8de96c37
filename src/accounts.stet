// Admins add accounts, and hand out their tokens.
import error
import json { Json }
import sql { Row }
import server/auth
import server/db { Page, Tx }
import server/http { Created, Staff }
import server/row
import server/verbs { Verbs }
import ./access { Admin, Role }
import ./lists
import ./queries { NoQuery }

pub fn add_routes(edit router: http.Router<Text>) {
  router.read("GET /accounts", list_accounts)
  router.change("POST /accounts", add_account)

  // A token is never stored, so a retry can't be sent the same one. It gets a new one.
  router.change("POST /accounts/:id/token", replace_token, key: :ignored)
}

type Name = Text where 1 <= it.char_count() <= 100

data NewAccount is Json { name: Name, role: Role }
data Added is Json, Row { id: Int }

data Account is Json, Row { id: Int, name: Text, role: Role }

fn list_accounts(staff: Staff<Text>, request: http.Request, query: lists.Query) -> Page<Account> {
  lists.page(request, query, () => access.accounts_for_staff(staff), order: "id")
}

fn add_account(call: NoQuery<Admin>, edit tx: Tx, new: NewAccount) -> Created<Added> {
  Created(row.required(tx.execute_one<Added>("""
    insert into {access.accounts_for_staff(call.caller.staff)} (name, role) values ({new.name}, {new.role})
    returning *
    """)))
}

// The account's last token stops working. `must_change` fails with 404 if no row matches.
fn replace_token(call: NoQuery<Admin>, edit tx: Tx, id: Int) -> http.Response {
  if id == access.admin_id {
    fail error.conflict(
      "This account's token is ADMIN_TOKEN. To replace it, change that and restart the server.",
      code: "token_is_a_setting",
    )
  }

  token = auth.new_token()
  accounts = access.accounts_for_staff(call.caller.staff)
  tx.must_change("update {accounts} set token_hash = {token.hash} where id = {id}")
  http.json_with_token(201, "token", token)
}
