// The admin adds the people who work on blasts.
import json { Json }
import sql { Row }
import server/db { Tx }
import server/http { Created, Staff }
import server/row
import server/verbs { Verbs }
import ./access { Role }

pub fn add_routes(edit router: http.Router<Text>) { router.change("POST /people", add_person) }

pub type Name = Text
  where it.char_count() <= 100 and not it.is_blank(), "must be 1 to 100 characters, and not blank"

data NewPerson is Json { name: Name, role: Role }
data Added is Json, Row { id: Int }

fn add_person(admin: Staff<Text>, edit tx: Tx, new: NewPerson) -> Created<Added> {
  Created(row.required(tx.execute_one<Added>("""
    insert into {access.people_for_admin(admin)} (name, role) values ({new.name}, {new.role})
    returning id
    """)))
}
