// Who is calling, and which rows they may reach. A statement takes each table from a function here.
import error
import json { Json }
import keys
import sql { Row }
import server/auth
import server/db { Tx }
import server/http { SignedIn, Staff }
import server/tables
import server/verbs

// ## Callers

// Each person has one role for good, so nobody can both clear a zone and fire.
pub type Role = sentry | blaster | supervisor
pub Role is Json
pub Role is Row

// The library knows a role by its number. The admin is its "staff", and isn't one of the people.
pub const admin_rank: Int = Role.all.size

// Who signed in, and with which token.
pub type Identity = admin | person(id: Int, token_hash: [u8; 32])

fn account_of(identity: Identity) -> Text {
  if identity is :person(id, _) { "{id}" } else { "admin" }
}

data TokenOwner is Row { id: Int, role: Role }

// The admin's token is a setting. Every other is stored, as its hash.
pub fn sign_in(request: http.SignInRequest, admin_token: keys.Key) -> auth.SignIn<Identity> {
  proof = auth.verify_key("ADMIN_TOKEN", request.bearer(), admin_token) catch e {
    return auth.key_unavailable(e)
  }

  if proof is not none {
    return auth.by_proof_lookup_with_id(proof, _ => :found(Identity.admin, admin_rank), account_of)
  }

  auth.by_hash_with_id(request.bearer(), find_owner, account_of)
}

fn find_owner(hash: [u8; 32]) -> auth.LookupResult<Identity> {
  owner = People.whole().find_by_token<TokenOwner>("token_hash", hash) else return :unknown
  :found(:person(owner.id, hash), Int(owner.role))
}

// A caller signs in before their body arrives, and their token may have ended since.
fn check_token(edit tx: Tx, id: Int, hash: [u8; 32]) {
  holders = People.whole().any_owner_read<Colleague>("token_hash = {hash}")
  if tx.find<Colleague>(holders, id) is none { fail error.new(401, code: "token_ended") }
}

// Checks a token, and keeps it from ending until this transaction has.
pub fn hold_token(edit tx: Tx, id: Int, hash: [u8; 32]) {
  claim before check_token(_, _, _) { share_token_lock(id: id) returned _ }
  claim if succeeds { check_token(id: id, hash: hash) returned _ }

  share_token_lock(edit tx, id)
  check_token(edit tx, id, hash)
}

// Advisory locks belong to the whole database, so their name has the schema in it.
const token_locks: Sql = "current_schema() || ' token'"

fn share_token_lock(edit tx: Tx, id: Int) {
  _ = tx.one<Int>(
    "select 1 from pg_advisory_xact_lock_shared(hashtextextended({token_locks}, {id}))"
  )
}

// Waits for the person's writes that have begun, and makes later ones wait for this transaction. A
// lock on their row wouldn't do, since Postgres lets new sharers of that go ahead of a waiter.
pub fn lock_token(edit tx: Tx, id: Int) {
  _ = tx.one<Int>("select 1 from pg_advisory_xact_lock(hashtextextended({token_locks}, {id}))")
}

// Anyone who's signed in, on a route that only reads.
pub check Viewer {}

pub Viewer is verbs.Caller<Identity> {
  checks = ["live token"]
  may_write = false
  fn admit(take by: SignedIn<Identity>, _given: (), edit tx: Tx) -> Viewer {
    if by.id is :person(id, hash) { check_token(edit tx, id, hash) }
    Viewer {}
  }
}

// Anyone but the admin. What they may do to a blast depends on their part in it (sequence.stet).
pub check Crew { pub readonly id: Int }

pub Crew is verbs.Caller<Identity> {
  checks = ["crew", "live token"]
  fn admit(take by: SignedIn<Identity>, _given: (), edit tx: Tx) -> Crew {
    claim if succeeds { is_held(by.id, result.id) }

    :person(id, hash) = by.id else fail error.forbidden()
    hold_token(edit tx, id, hash)
    Crew { id }
  }
}

// One of the crew, whose token isn't held yet. That can mean a wait for a locked blast, behind an
// admin who's waiting to end the token. They may only leave a stop, and the database checks that.
pub check Hurried { pub readonly id: Int, pub readonly token_hash: [u8; 32] }

pub Hurried is verbs.Caller<Identity> {
  checks = ["crew"]
  fn admit(take by: SignedIn<Identity>, _given: (), edit _tx: verbs.NoDatabase) -> Hurried {
    claim if succeeds { by.id == :person(result.id, result.token_hash) }

    :person(id, token_hash) = by.id else fail error.forbidden()
    Hurried { id, token_hash }
  }
}

pub fn Hurried.as_crew(self, edit tx: Tx) -> Crew {
  claim if succeeds { is_held(:person(@id, @token_hash), result.id) }

  hold_token(edit tx, @id, @token_hash)
  Crew { id: @id }
}

pub check Supervisor { pub readonly id: Int }

pub Supervisor is verbs.Caller<Identity> {
  checks = ["supervisor", "live token"]
  fn admit(take by: SignedIn<Identity>, _given: (), edit tx: Tx) -> Supervisor {
    claim if succeeds {
      by.role == Int(Role.supervisor) and is_held(by.id, result.id)
    }

    :person(id, hash) = by.id else fail error.forbidden()
    if by.role != Int(Role.supervisor) { fail error.forbidden() }
    hold_token(edit tx, id, hash)
    Supervisor { id }
  }
}

// Whether it's this person who signed in, and the token that they used is being held.
spec fn is_held(identity: Identity, person_id: Int) -> Bool {
  identity is :person(id, hash) and id == person_id and hold_token(id: id, hash: hash) returned _
}

// ## Tables

pub type People {}

People is tables.OfMember {
  name = "person"
  member_column = "id"
}

pub fn people_for_admin(admin: Staff<Identity>) -> sql.Writable<People, sql.Everyone> {
  People.whole().for_staff(admin)
}

pub data Colleague is Json, Row { id: Int, name: Text, role: Role }

// Everyone's name and role, without their token's hash.
pub fn colleagues() -> sql.Rows<Colleague> { People.whole().any_owner_read<Colleague>("true") }

pub data TokenCount is Row { id: Int, tokens_ended: Int }

// How many of each person's tokens have ended. An event has the count from when it was saved.
pub fn token_counts() -> sql.Rows<TokenCount> { People.whole().any_owner_read<TokenCount>("true") }

// The whole quarry shares the records of its blasts, and only records.stet may ask for these.
pub type Blasts {}
Blasts is tables.Shared { name = "blast" }
pub fn blasts() -> sql.Writable<Blasts, sql.Everyone> { Blasts.rows() }

pub type Zones {}
Zones is tables.Shared { name = "zone" }
pub fn zones() -> sql.Writable<Zones, sql.Everyone> { Zones.rows() }

pub type Steps {}
Steps is tables.Shared { name = "step" }
pub fn steps() -> sql.Writable<Steps, sql.Everyone> { Steps.rows() }

pub type Events {}
Events is tables.Shared { name = "event" }
pub fn events() -> sql.Writable<Events, sql.Everyone> { Events.rows() }

pub type Stops {}
Stops is tables.Shared { name = "stop" }
pub fn stops() -> sql.Writable<Stops, sql.Everyone> { Stops.rows() }
