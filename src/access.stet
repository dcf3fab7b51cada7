// Who is calling, and which rows they may reach. A statement takes each table from one of these
// functions.

import error
import json { Json }
import keys
import sql { Row }
import server/auth
import server/db { Tx }
import server/http { SignedIn, Staff }
import server/row_ids { Id }
import server/tables
import server/verbs

// ## Callers

// The library knows a role by its position, and counts the last as staff. The others have no rank.
pub type Role = operator | reviewer | curator | admin
pub Role is Json
pub Role is Row

// The first migration adds this account.
pub const first_admin_id = 1

// An account, and the token that it signed in with. ADMIN_TOKEN has no stored hash.
pub type Bearer { account: Int, token_hash: [u8; 32]? }

fn account_id(bearer: Bearer) -> Text { "{bearer.account}" }

data TokenOwner is Row { id: Int, role: Role }

// The first admin's token is a setting. Every other is stored, as its hash.
pub fn sign_in(request: http.SignInRequest, admin_token: keys.Key) -> auth.SignIn<Bearer> {
  proof = auth.verify_key("ADMIN_TOKEN", request.bearer(), admin_token) catch e {
    return auth.key_unavailable(e)
  }

  if proof is not none {
    bearer = Bearer { account: first_admin_id, token_hash: none }
    return auth.by_proof_lookup_with_id(proof, _ => :found(bearer, Int(Role.admin)), account_id)
  }

  auth.by_hash_with_id(request.bearer(), find_bearer, account_id)
}

fn find_bearer(take hash: [u8; 32]) -> auth.LookupResult<Bearer> {
  owner = Accounts.whole().find_by_token<TokenOwner>("token_hash", hash) else return :unknown
  :found(Bearer { account: owner.id, token_hash: hash }, Int(owner.role))
}

// A token can be revoked or replaced while its request waits for a body or a lock. So each write
// looks again once it has its turn.
fn check_token(bearer: Bearer, edit tx: Tx) {
  owner = tx.one<Int>("""
    select id from {Accounts.rows()}
    where id = {bearer.account} and token_hash is not distinct from {bearer.token_hash}
    """)
  if owner is none { fail error.new(401, code: "token_ended") }
}

// An admin may do any job.
fn check_role(caller: SignedIn<Bearer>, job: Role) {
  claim succeeds == (caller.role == Int(job) or caller.role == Int(Role.admin))

  if caller.role != Int(job) and caller.role != Int(Role.admin) { fail error.forbidden() }
}

// An admin whose transaction has locked the first account's row, so changes to accounts take turns.
pub check Admin {}

pub Admin is verbs.Caller<Bearer> {
  checks = ["admin"]
  fn admit(take by: Staff<Bearer>, _given: (), edit tx: Tx) -> Admin {
    _ = tx.one<Int>("select id from {Accounts.rows()} where id = {first_admin_id} for update")
    check_token(by.id, edit tx)
    Admin {}
  }
}

// A curator, on a route that names no volume.
pub check Cataloger {}

pub Cataloger is verbs.Caller<Bearer> {
  checks = ["curator"]
  fn admit(take by: SignedIn<Bearer>, _given: (), edit tx: Tx) -> Cataloger {
    check_role(by, :curator)
    check_token(by.id, edit tx)
    Cataloger {}
  }
}

pub data InVolume { volume: Id<Volumes> }
data VolumeRow is Row { id: Id<Volumes>, title: Text }

// Anyone who is signed in may read any volume.
pub check Viewer { pub readonly volume: Id<Volumes>, pub readonly title: Text }

pub Viewer is verbs.Caller<Bearer> {
  checks = ["volume"]
  fn admit(take _by: SignedIn<Bearer>, given: InVolume, edit tx: Tx) -> Viewer {
    found = error.found(tx.find<VolumeRow>(volumes(), given.volume))
    Viewer { volume: found.id, title: found.title }
  }
}

// A volume whose row this transaction has locked. It's the only way to write to that volume's
// tables, so changes to one volume take turns.
pub check Locked { pub readonly id: Id<Volumes> }

fn lock(volume: Id<Volumes>, bearer: Bearer, edit tx: Tx) -> Locked {
  id = tx.one<Id<Volumes>>("select id from {Volumes.rows()} where id = {volume} for update")
  check_token(bearer, edit tx)
  Locked { id: error.found(id) }
}

fn lock_for(job: Role, caller: SignedIn<Bearer>, given: InVolume, edit tx: Tx) -> Locked {
  check_role(caller, job)
  lock(given.volume, caller.id, edit tx)
}

pub check Curator { pub readonly volume: Locked }

pub Curator is verbs.Caller<Bearer> {
  checks = ["curator"]
  fn admit(take by: SignedIn<Bearer>, given: InVolume, edit tx: Tx) -> Curator {
    Curator { volume: lock_for(:curator, by, given, edit tx) }
  }
}

pub check Operator { pub readonly volume: Locked }

pub Operator is verbs.Caller<Bearer> {
  checks = ["operator"]
  fn admit(take by: SignedIn<Bearer>, given: InVolume, edit tx: Tx) -> Operator {
    Operator { volume: lock_for(:operator, by, given, edit tx) }
  }
}

// An operator on a route that takes a large body. The library also runs `admit` before it reads
// one of those, in a transaction that can't lock. So the handler takes the lock.
pub check BulkOperator { bearer: Bearer, volume: Id<Volumes> }

pub BulkOperator is verbs.Caller<Bearer> {
  checks = ["operator"]
  fn admit(take by: SignedIn<Bearer>, given: InVolume, edit tx: Tx) -> BulkOperator {
    check_role(by, :operator)
    check_token(by.id, edit tx)
    found = error.found(tx.find<VolumeRow>(volumes(), given.volume))
    BulkOperator { bearer: by.id, volume: found.id }
  }
}

pub fn BulkOperator.lock_volume(self, edit tx: Tx) -> Locked { lock(@volume, @bearer, edit tx) }

pub check Reviewer { pub readonly volume: Locked }

pub Reviewer is verbs.Caller<Bearer> {
  checks = ["reviewer"]
  fn admit(take by: SignedIn<Bearer>, given: InVolume, edit tx: Tx) -> Reviewer {
    Reviewer { volume: lock_for(:reviewer, by, given, edit tx) }
  }
}

// ## Tables

pub type Accounts {}
Accounts is tables.Shared { name = "account" }

pub fn accounts(_admin: Staff<Bearer>) -> sql.Rows<Accounts> { Accounts.rows().read_only() }

pub fn Admin.accounts(self) -> sql.Writable<Accounts, sql.Everyone> { Accounts.rows() }

pub type Volumes {}
Volumes is tables.Shared { name = "volume" }

pub Volumes is row_ids.Table {
  Key = Int
  fn column() -> row_ids.Column { Volumes.whole().ids_in("id") }
}

pub fn volumes() -> sql.Rows<Volumes> { Volumes.rows().read_only() }

pub fn Cataloger.volumes(self) -> sql.Writable<Volumes, sql.Everyone> { Volumes.rows() }

pub type Leaves {}

Leaves is tables.Shared {
  name = "leaf"
  fixed = ["volume_id", "id", "found_in"]
}

pub Leaves is row_ids.Table {
  Key = Int
  fn column() -> row_ids.Column { Leaves.whole().ids_in("id") }
}

pub fn leaves(volume: Id<Volumes>) -> sql.Rows<Leaves> {
  Leaves.rows().where("volume_id = {volume}").read_only()
}

pub fn Locked.leaves(self) -> sql.Writable<Leaves, sql.Everyone> {
  Leaves.rows().restrict_to("volume_id = {@id}")
}

pub type Sessions {}

Sessions is tables.Shared {
  name = "session"
  fixed = ["volume_id"]
}

pub Sessions is row_ids.Table {
  Key = Int
  fn column() -> row_ids.Column { Sessions.whole().ids_in("id") }
}

pub fn sessions(volume: Id<Volumes>) -> sql.Rows<Sessions> {
  Sessions.rows().where("volume_id = {volume}").read_only()
}

pub fn Locked.sessions(self) -> sql.Writable<Sessions, sql.Everyone> {
  Sessions.rows().restrict_to("volume_id = {@id}")
}

pub type Captures {}

Captures is tables.Shared {
  name = "capture"
  fixed = ["volume_id", "id", "session", "image"]
}

pub Captures is row_ids.Table {
  Key = Int
  fn column() -> row_ids.Column { Captures.whole().ids_in("id") }
}

pub fn captures(volume: Id<Volumes>) -> sql.Rows<Captures> {
  Captures.rows().where("volume_id = {volume}").read_only()
}

pub fn Locked.captures(self) -> sql.Writable<Captures, sql.Everyone> {
  Captures.rows().restrict_to("volume_id = {@id}")
}

pub type Shifts {}
Shifts is tables.Shared { name = "shift" }

pub fn Locked.shifts(self) -> sql.Writable<Shifts, sql.Everyone> {
  Shifts.rows().restrict_to("volume_id = {@id}")
}

pub type Transcriptions {}

Transcriptions is tables.Shared {
  name = "transcription"
  fixed = ["volume_id", "face"]
}

pub fn transcriptions(volume: Id<Volumes>) -> sql.Rows<Transcriptions> {
  Transcriptions.rows().where("volume_id = {volume}").read_only()
}

pub fn Locked.transcriptions(self) -> sql.Writable<Transcriptions, sql.Everyone> {
  Transcriptions.rows().restrict_to("volume_id = {@id}")
}

pub type Entries {}

Entries is tables.Shared {
  name = "entry"
  fixed = ["volume_id"]
}

pub fn entries(volume: Id<Volumes>) -> sql.Rows<Entries> {
  Entries.rows().where("volume_id = {volume}").read_only()
}

pub fn Locked.entries(self) -> sql.Writable<Entries, sql.Everyone> {
  Entries.rows().restrict_to("volume_id = {@id}")
}
