// Who is calling, and which rows they may reach. A statement takes each table from a function here.
import error
import json { Json }
import keys
import sql { Row }
import server/auth
import server/http { SignedIn, Staff }
import server/tables
import server/verbs

// ## Callers

// Each person has one role for good, so nobody can both clear a zone and fire.
pub type Role = sentry | blaster | supervisor
pub Role is Json
pub Role is Row

// The library knows a role by its number. The admin is its "staff", and isn't one of the people.
pub const admin_rank: Int = Role.all.size

data TokenOwner is Row { id: Int, role: Role }

// The admin's token is a setting. Every other is stored, as its hash.
pub fn sign_in(request: http.SignInRequest, admin_token: keys.Key) -> auth.SignIn<Text> {
  proof = auth.verify_key("ADMIN_TOKEN", request.bearer(), admin_token) catch e {
    return auth.key_unavailable(e)
  }

  if proof is not none {
    return auth.by_proof_lookup(proof, _ => :found("admin", admin_rank))
  }

  auth.by_hash(request.bearer(), hash => {
    owner = People.whole().find_by_token<TokenOwner>("token_hash", hash) else return :unknown
    :found("{owner.id}", Int(owner.role))
  })
}

fn person_id(caller: SignedIn<Text>) -> Int {
  caller.id.to_int() else panic("sign_in gives everyone but the admin their row's id")
}

// Anyone but the admin. What they may do to a blast depends on their part in it (sequence.stet).
pub check Crew { pub readonly id: Int }

pub Crew is verbs.Caller<Text> {
  checks = ["crew"]
  fn admit(take by: SignedIn<Text>, _given: (), edit _tx: verbs.NoDatabase) -> Crew {
    claim if succeeds { by.role != admin_rank and by.id.to_int() == result.id }

    if by.role == admin_rank { fail error.forbidden() }
    Crew { id: person_id(by) }
  }
}

pub check Supervisor { pub readonly id: Int }

pub Supervisor is verbs.Caller<Text> {
  checks = ["supervisor"]
  fn admit(take by: SignedIn<Text>, _given: (), edit _tx: verbs.NoDatabase) -> Supervisor {
    claim if succeeds {
      by.role == Int(Role.supervisor) and by.id.to_int() == result.id
    }

    if by.role != Int(Role.supervisor) { fail error.forbidden() }
    Supervisor { id: person_id(by) }
  }
}

// ## Tables

pub type People {}

People is tables.OfMember {
  name = "person"
  member_column = "id"
}

pub fn people_for_admin(admin: Staff<Text>) -> sql.Writable<People, sql.Everyone> {
  People.whole().for_staff(admin)
}

pub data Colleague is Json, Row { id: Int, name: Text, role: Role }

// Everyone's name and role, without their token's hash.
pub fn colleagues() -> sql.Rows<Colleague> { People.whole().any_owner_read<Colleague>("true") }

// The whole quarry shares the records of its blasts, and only records.stet may ask for these.
pub type Blasts {}
Blasts is tables.Shared { name = "blast" }
pub fn blasts() -> sql.Writable<Blasts, sql.Everyone> { Blasts.rows() }

pub type Zones {}
Zones is tables.Shared { name = "zone" }
pub fn zones() -> sql.Writable<Zones, sql.Everyone> { Zones.rows() }

pub type Steps {}
Steps is tables.Shared { name = "step" }
pub fn steps() -> sql.Writable<Steps, sql.Everyone> { Steps.rows() }

pub type Events {}
Events is tables.Shared { name = "event" }
pub fn events() -> sql.Writable<Events, sql.Everyone> { Events.rows() }
