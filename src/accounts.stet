// A trustee lets people into the service, by giving each a token.
import json { Json }
import sql { Row }
import server/auth
import server/db { Page, Tx }
import server/http
import server/owned
import server/row
import server/verbs { Verbs }
import ./access { Role, Trustee }

pub fn add_routes(edit router: http.Router<Text>) {
  router.change("POST /accounts", add_account)
  router.read("GET /accounts", list_accounts)
  router.change("DELETE /accounts/:id", remove_account)
}

pub type Name = Text where 1 <= it.char_count() <= 100
pub data NewAccount is Json { name: Name, role: Role }

// Only the token's hash is stored, so this reply is the one time that it's shown.
pub fn add_account(trustee: Trustee, edit tx: Tx, new: NewAccount) -> http.Response {
  access.hold_account(trustee, edit tx)
  token = auth.new_token()
  id = row.required(tx.execute_one<Int>("""
    insert into {access.accounts(trustee)} (name, role, token_hash)
    values ({new.name}, {new.role}, {token.hash}) returning id
    """))

  http.json(201, json.object().put("id", id).finish()).with_token("token", token)
}

data Account is Json, Row { id: Int, name: Text, role: Role }

fn list_accounts(trustee: Trustee, wanted: owned.Wanted<100>) -> Page<Account> {
  db.page<Account>(access.accounts(trustee).read_only(), "id", wanted.page())
}

pub fn remove_account(trustee: Trustee, edit tx: Tx, id: Int) {
  access.hold_account(trustee, edit tx)
  tx.must_change("delete from {access.accounts(trustee)} where id = {id}")
}
