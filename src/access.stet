// Who is calling, and which rows they may reach. A statement takes each table from one of these
// functions.

import error
import json { Json }
import keys
import sql { Row }
import server/auth
import server/db { Tx }
import server/http { SignedIn, Staff }
import server/row_ids { Id }
import server/tables
import server/verbs

// ## Callers

// The library knows a role by its position, and counts the last as staff. The others have no rank.
pub type Role = operator | reviewer | curator | admin
pub Role is Json
pub Role is Row

// The first migration adds this account.
pub const first_admin_id = 1

data TokenOwner is Row { id: Int, role: Role }

// The first admin's token is a setting. Every other is stored, as its hash.
pub fn sign_in(request: http.SignInRequest, admin_token: keys.Key) -> auth.SignIn<Text> {
  proof = auth.verify_key("ADMIN_TOKEN", request.bearer(), admin_token) catch e {
    return auth.key_unavailable(e)
  }

  if proof is not none {
    return auth.by_proof_lookup(proof, _ => :found("{first_admin_id}", Int(Role.admin)))
  }

  auth.by_hash(request.bearer(), hash => {
    owner = Accounts.whole().find_by_token<TokenOwner>("token_hash", hash) else return :unknown
    :found("{owner.id}", Int(owner.role))
  })
}

// An admin may do any job.
fn check_role(caller: SignedIn<Text>, job: Role) {
  claim succeeds == (caller.role == Int(job) or caller.role == Int(Role.admin))

  if caller.role != Int(job) and caller.role != Int(Role.admin) { fail error.forbidden() }
}

// A curator, on a route that names no volume.
pub check Cataloger {}

pub Cataloger is verbs.Caller<Text> {
  checks = ["curator"]
  fn admit(take by: SignedIn<Text>, _given: (), edit _tx: verbs.NoDatabase) -> Cataloger {
    check_role(by, :curator)
    Cataloger {}
  }
}

pub data InVolume { volume: Id<Volumes> }
data VolumeRow is Row { id: Id<Volumes>, title: Text }

// Anyone who is signed in may read any volume.
pub check Viewer { pub readonly volume: Id<Volumes>, pub readonly title: Text }

pub Viewer is verbs.Caller<Text> {
  checks = ["volume"]
  fn admit(take _by: SignedIn<Text>, given: InVolume, edit tx: Tx) -> Viewer {
    found = error.found(tx.find<VolumeRow>(volumes(), given.volume))
    Viewer { volume: found.id, title: found.title }
  }
}

// A volume whose row this transaction has locked. It's the only way to write to that volume's
// tables, so changes to one volume take turns.
pub check Locked { pub readonly id: Id<Volumes> }

fn lock_for(job: Role, caller: SignedIn<Text>, given: InVolume, edit tx: Tx) -> Locked {
  check_role(caller, job)
  id = tx.one<Id<Volumes>>("select id from {Volumes.rows()} where id = {given.volume} for update")
  Locked { id: error.found(id) }
}

pub check Curator { pub readonly volume: Locked }

pub Curator is verbs.Caller<Text> {
  checks = ["curator"]
  fn admit(take by: SignedIn<Text>, given: InVolume, edit tx: Tx) -> Curator {
    Curator { volume: lock_for(:curator, by, given, edit tx) }
  }
}

pub check Operator { pub readonly volume: Locked }

pub Operator is verbs.Caller<Text> {
  checks = ["operator"]
  fn admit(take by: SignedIn<Text>, given: InVolume, edit tx: Tx) -> Operator {
    Operator { volume: lock_for(:operator, by, given, edit tx) }
  }
}

pub check Reviewer { pub readonly volume: Locked }

pub Reviewer is verbs.Caller<Text> {
  checks = ["reviewer"]
  fn admit(take by: SignedIn<Text>, given: InVolume, edit tx: Tx) -> Reviewer {
    Reviewer { volume: lock_for(:reviewer, by, given, edit tx) }
  }
}

// ## Tables

pub type Accounts {}

Accounts is tables.OfMember {
  name = "account"
  member_column = "id"
}

pub fn accounts(admin: Staff<Text>) -> sql.Writable<Accounts, sql.Everyone> {
  Accounts.whole().for_staff(admin)
}

pub type Volumes {}
Volumes is tables.Shared { name = "volume" }

pub Volumes is row_ids.Table {
  Key = Int
  fn column() -> row_ids.Column { Volumes.whole().ids_in("id") }
}

pub fn volumes() -> sql.Rows<Volumes> { Volumes.rows().read_only() }

pub fn Cataloger.volumes(self) -> sql.Writable<Volumes, sql.Everyone> { Volumes.rows() }

pub type Leaves {}

Leaves is tables.Shared {
  name = "leaf"
  fixed = ["volume_id", "id", "found_in"]
}

pub Leaves is row_ids.Table {
  Key = Int
  fn column() -> row_ids.Column { Leaves.whole().ids_in("id") }
}

pub fn leaves(volume: Id<Volumes>) -> sql.Rows<Leaves> {
  Leaves.rows().where("volume_id = {volume}").read_only()
}

pub fn Locked.leaves(self) -> sql.Writable<Leaves, sql.Everyone> {
  Leaves.rows().restrict_to("volume_id = {@id}")
}

pub type Sessions {}

Sessions is tables.Shared {
  name = "session"
  fixed = ["volume_id"]
}

pub Sessions is row_ids.Table {
  Key = Int
  fn column() -> row_ids.Column { Sessions.whole().ids_in("id") }
}

pub fn sessions(volume: Id<Volumes>) -> sql.Rows<Sessions> {
  Sessions.rows().where("volume_id = {volume}").read_only()
}

pub fn Locked.sessions(self) -> sql.Writable<Sessions, sql.Everyone> {
  Sessions.rows().restrict_to("volume_id = {@id}")
}

pub type Captures {}

Captures is tables.Shared {
  name = "capture"
  fixed = ["volume_id", "id", "session", "face", "image"]
}

pub Captures is row_ids.Table {
  Key = Int
  fn column() -> row_ids.Column { Captures.whole().ids_in("id") }
}

pub fn captures(volume: Id<Volumes>) -> sql.Rows<Captures> {
  Captures.rows().where("volume_id = {volume}").read_only()
}

pub fn Locked.captures(self) -> sql.Writable<Captures, sql.Everyone> {
  Captures.rows().restrict_to("volume_id = {@id}")
}

pub type Transcriptions {}

Transcriptions is tables.Shared {
  name = "transcription"
  fixed = ["volume_id", "face"]
}

pub fn transcriptions(volume: Id<Volumes>) -> sql.Rows<Transcriptions> {
  Transcriptions.rows().where("volume_id = {volume}").read_only()
}

pub fn Locked.transcriptions(self) -> sql.Writable<Transcriptions, sql.Everyone> {
  Transcriptions.rows().restrict_to("volume_id = {@id}")
}

pub type Entries {}

Entries is tables.Shared {
  name = "entry"
  fixed = ["volume_id"]
}

pub fn entries(volume: Id<Volumes>) -> sql.Rows<Entries> {
  Entries.rows().where("volume_id = {volume}").read_only()
}

pub fn Locked.entries(self) -> sql.Writable<Entries, sql.Everyone> {
  Entries.rows().restrict_to("volume_id = {@id}")
}
