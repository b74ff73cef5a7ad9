// The admin adds the people who work on blasts, and hands out their tokens.
import json { Json }
import sql { Row }
import server/auth
import server/db { Page, Tx }
import server/http { Created, Staff }
import server/owned
import server/row
import server/verbs { Verbs }
import ./access { Colleague, Identity, Role, Viewer }

pub fn add_routes(edit router: http.Router<Identity>) {
  router.change("POST /people", add_person)
  router.query("GET /people", list_people)

  // A token is never stored, so a retry can't be sent the same one. It gets a new one.
  router.change("POST /people/:id/token", replace_token, key: :ignored)
  router.change("DELETE /people/:id/token", revoke_token, key: :ignored)
}

pub type Name = Text
  where it.char_count() <= 100 and not it.is_blank(), "must be 1 to 100 characters, and not blank"

data NewPerson is Json { name: Name, role: Role }
data Added is Json, Row { id: Int }

fn add_person(admin: Staff<Identity>, edit tx: Tx, new: NewPerson) -> Created<Added> {
  Created(row.required(tx.execute_one<Added>("""
    insert into {access.people_for_admin(admin)} (name, role) values ({new.name}, {new.role})
    returning id
    """)))
}

fn list_people(_: Viewer, edit tx: Tx, paging: owned.Wanted<100>) -> Page<Colleague> {
  tx.page<Colleague>(access.colleagues(), "id", paging.page())
}

// The person's last token stops working.
fn replace_token(admin: Staff<Identity>, edit tx: Tx, id: Int) -> http.Response {
  token = auth.new_token()
  set_token(admin, edit tx, id, token.hash)
  http.json_with_token(201, "token", token)
}

fn revoke_token(admin: Staff<Identity>, edit tx: Tx, id: Int) {
  set_token(admin, edit tx, id, none)
}

// Once this is committed, nothing more is saved with the person's last token. The database counts
// that as ended, which ends the all-clears and the inspections that were made with it.
fn set_token(admin: Staff<Identity>, edit tx: Tx, id: Int, hash: [u8; 32]?) {
  access.lock_token(edit tx, id)
  tx.must_change("update {access.people_for_admin(admin)} set token_hash = {hash} where id = {id}")
}

pub fn has_role(edit tx: Tx, id: Int, role: Role) -> Bool {
  tx.find<Colleague>(access.colleagues(), id) is some(person) and person.role == role
}
