// Who is calling, and which rows they may reach. A statement takes each table from a function here.
import json { Json }
import keys
import sql { Row }
import server/auth
import server/http { Staff }
import server/tables

// ## Callers

// Each person has one role for good, so nobody can both clear a zone and fire.
pub type Role = sentry | blaster | supervisor
pub Role is Json
pub Role is Row

// The library knows a role by its number. The admin is its "staff", and isn't one of the people.
pub const admin_rank: Int = Role.all.size

// The admin's token is a setting.
pub fn sign_in(request: http.SignInRequest, admin_token: keys.Key) -> auth.SignIn<Text> {
  proof = auth.verify_key("ADMIN_TOKEN", request.bearer(), admin_token) catch e {
    return auth.key_unavailable(e)
  }

  auth.by_proof_lookup(proof, _ => :found("admin", admin_rank))
}

// ## Tables

pub type People {}

People is tables.OfMember {
  name = "person"
  member_column = "id"
}

pub fn people_for_admin(admin: Staff<Text>) -> sql.Writable<People, sql.Everyone> {
  People.whole().for_staff(admin)
}
