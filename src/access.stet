// Who is calling, and which rows they may reach. Everyone who is signed in may read the stations
// and the events. A statement can only change a table that it got from a function here, and each of
// those asks for the right kind of caller.

import error
import json { Json }
import keys
import sql { Row }
import server/auth
import server/http { SignedIn, Staff }
import server/row_ids
import server/tables
import ./queries { Admitted }

// ## Callers

// The library knows a role by its position here, and takes the last for its staff.
pub type Role = researcher | technician | analyst | admin
pub Role is Json
pub Role is Row

// The first migration adds this account, which is an admin. Its token is ADMIN_TOKEN.
pub const admin_id = 1

data TokenOwner is Row { id: Int, role: Role }

// The admin's token is a setting. Every other is stored, as its hash.
pub fn sign_in(request: http.SignInRequest, admin_token: keys.Key) -> auth.SignIn<Text> {
  proof = auth.verify_key("ADMIN_TOKEN", request.bearer(), admin_token) catch e {
    return auth.key_unavailable(e)
  }

  if proof is not none {
    return auth.by_proof_lookup(proof, _ => :found("{admin_id}", Int(Role.admin)))
  }

  auth.by_hash(request.bearer(), hash => {
    owner = Accounts.whole().find_by_token<TokenOwner>("token_hash", hash) else return :unknown
    :found("{owner.id}", Int(owner.role))
  })
}

fn require_role(caller: SignedIn<Text>, role: Role) {
  claim succeeds == (caller.role == Int(role) or caller.role == Int(Role.admin))

  if caller.role != Int(role) and caller.role != Int(Role.admin) { fail error.forbidden() }
}

// A handler takes one of the callers below inside a `queries.NoQuery`.

// Anyone who is signed in.
pub check Reader {}

pub Reader is Admitted {
  checks = []
  fn admit(take _by: SignedIn<Text>) -> Reader { Reader {} }
}

// A technician or an admin.
pub check Technician {}

pub Technician is Admitted {
  checks = ["technician"]
  fn admit(take by: SignedIn<Text>) -> Technician {
    claim succeeds == (by.role == Int(Role.technician) or by.role == Int(Role.admin))

    require_role(by, :technician)
    Technician {}
  }
}

// An analyst or an admin.
pub check Analyst {}

pub Analyst is Admitted {
  checks = ["analyst"]
  fn admit(take by: SignedIn<Text>) -> Analyst {
    claim succeeds == (by.role == Int(Role.analyst) or by.role == Int(Role.admin))

    require_role(by, :analyst)
    Analyst {}
  }
}

pub check Admin { pub staff: Staff<Text> }

pub Admin is Admitted {
  checks = []
  fn admit(take staff: Staff<Text>) -> Admin { Admin { staff } }
}

// ## Accounts

pub type Accounts {}

Accounts is tables.OfMember {
  name = "account"
  member_column = "id"
}

pub fn accounts_for_staff(staff: Staff<Text>) -> sql.Writable<Accounts, sql.Everyone> {
  Accounts.whole().for_staff(staff)
}

// ## The technicians' tables

pub type Stations {}

Stations is tables.Shared {
  name = "station"
  fixed = ["code"]
}

// A change that replies with a station needs its id, so that the reply isn't repeated once the
// station has been deleted.
pub Stations is row_ids.Table {
  fn column() -> row_ids.Column { Stations.whole().ids_in("code") }
}

pub fn stations() -> sql.Rows<Stations> { Stations.rows().read_only() }

pub fn stations_to_change(_: Technician) -> sql.Writable<Stations, sql.Everyone> { Stations.rows() }

pub type Positions {}

Positions is tables.Shared {
  name = "station_position"
  fixed = ["station"]
}

pub fn positions() -> sql.Rows<Positions> { Positions.rows().read_only() }

pub fn positions_to_change(_: Technician) -> sql.Writable<Positions, sql.Everyone> {
  Positions.rows()
}

pub type Faults {}

Faults is tables.Shared {
  name = "fault"
  fixed = ["station"]
}

pub fn faults() -> sql.Rows<Faults> { Faults.rows().read_only() }

pub fn faults_to_change(_: Technician) -> sql.Writable<Faults, sql.Everyone> { Faults.rows() }

// ## The analysts' tables

pub type Events {}
Events is tables.Shared { name = "event" }

pub fn events() -> sql.Rows<Events> { Events.rows().read_only() }

pub fn events_to_change(_: Analyst) -> sql.Writable<Events, sql.Everyone> { Events.rows() }

pub type Arrivals {}
Arrivals is tables.Shared { name = "arrival" }

pub fn arrivals() -> sql.Rows<Arrivals> { Arrivals.rows().read_only() }

pub fn arrivals_to_change(_: Analyst) -> sql.Writable<Arrivals, sql.Everyone> { Arrivals.rows() }
