// Who is calling, and which rows they may reach. A statement takes each table from one of these
// functions, and the library adds the owner's condition, so a handler can't forget it.

import error
import json { Json }
import keys
import sql { Row }
import server/auth
import server/db { Tx }
import server/http { MaybeStaff, SignedIn, Staff }
import server/row_ids
import server/tables

// ## Callers
// A handler's first parameter is a SignedIn, a Staff or a MaybeStaff. Coordinators are the staff.

// In order of rank, since the library knows a role by its number.
pub type Role = member | coordinator
pub Role is Json
pub Role is Row

// The first migration adds this account, which is a coordinator.
pub const admin_id = 1

data TokenOwner is Row { id: Int, role: Role }

// The admin's token is a setting. Every other is stored, as its hash.
pub fn sign_in(request: http.SignInRequest, admin_token: keys.Key) -> auth.SignIn<Text> {
  proof = auth.verify_key("ADMIN_TOKEN", request.bearer(), admin_token) catch e {
    return auth.key_unavailable(e)
  }

  if proof is not none {
    return auth.by_proof_lookup(proof, _ => :found("{admin_id}", Int(Role.coordinator)))
  }

  auth.by_hash(request.bearer(), hash => {
    owner = Accounts.whole().find_by_token<TokenOwner>("token_hash", hash) else return :unknown
    :found("{owner.id}", Int(owner.role))
  })
}

pub fn account_id(caller: SignedIn<Text>) -> Int {
  caller.id.to_int() else panic("sign_in only gives an account's id")
}

// Fails unless the group exists, and the user is its host or a coordinator.
pub fn check_runs_group(user: MaybeStaff<Text>, edit tx: Tx, group_id: Int) {
  is_host = error.found(tx.one<Bool>("""
    select exists (select 1 from {hosts_managed_by(user)} where host.id = buying_group.host_id)
    from buying_group where id = {group_id}
    """))
  if not is_host and user.staff is none { fail error.forbidden() }
}

// ## Tables
// The catalog, the groups and the mergers hold nothing personal, so their tables are plain.

pub type Accounts {}

Accounts is tables.OfMember {
  name = "account"
  member_column = "id"
}

pub fn accounts_for_staff(staff: Staff<Text>) -> sql.Writable<Accounts, sql.Everyone> {
  Accounts.whole().for_staff(staff)
}

pub data AccountName { id: Int, name: Text }
pub AccountName is Row

pub fn account_names() -> sql.Rows<AccountName> {
  "select id, name from {Accounts.whole().shared()}"
}

pub type Hosts {}

Hosts is tables.Shared {
  name = "host"
  fixed = ["member_id", "area_id"]
}

pub Hosts is row_ids.Table {
  Key = Int
  fn column() -> row_ids.Column { Hosts.whole().ids_in("id") }
}

// The hosts who haven't left, as seen by a coordinator or by the host.
pub fn hosts_managed_by(user: MaybeStaff<Text>) -> sql.Writable<Hosts, sql.Everyone> {
  current = Hosts.rows().where("left_at is null")
  if user.staff is none { current.where("member_id = {account_id(user.caller)}") } else { current }
}

pub fn all_hosts() -> sql.Writable<Hosts, sql.Everyone> { Hosts.rows() }

pub type Orders {}

Orders is tables.Shared {
  name = "member_order"
  fixed = ["group_id", "member_id"]
}

pub fn own_orders(member: SignedIn<Text>) -> sql.Rows<Orders> {
  Orders.rows().where("member_id = {account_id(member)}").read_only()
}

pub fn all_orders() -> sql.Writable<Orders, sql.Everyone> { Orders.rows() }

pub type Pledges {}

Pledges is tables.Shared {
  name = "pledge"
  fixed = ["member_id", "units", "areas", "latest_on"]
}

pub fn own_pledges(member: SignedIn<Text>) -> sql.Writable<Pledges, sql.Everyone> {
  Pledges.rows().restrict_to("member_id = {account_id(member)}")
}

pub fn all_pledges() -> sql.Writable<Pledges, sql.Everyone> { Pledges.rows() }

pub type Notices {}

Notices is tables.Shared {
  name = "notice"
  fixed = ["member_id"]
}

pub fn own_notices(member: SignedIn<Text>) -> sql.Rows<Notices> {
  Notices.rows().where("member_id = {account_id(member)}").read_only()
}

pub fn all_notices() -> sql.Writable<Notices, sql.Everyone> { Notices.rows() }

pub type Answers {}

Answers is tables.Shared {
  name = "answer"
  fixed = ["merger_id", "member_id"]
}

pub fn own_answers(member: SignedIn<Text>) -> sql.Writable<Answers, sql.Everyone> {
  Answers.rows().restrict_to("member_id = {account_id(member)}")
}

pub fn all_answers() -> sql.Rows<Answers> { Answers.rows().read_only() }

pub type Withdrawals {}

Withdrawals is tables.Shared {
  name = "withdrawal"
  fixed = ["merger_id", "member_id"]
}

pub fn own_withdrawals(member: SignedIn<Text>) -> sql.Writable<Withdrawals, sql.Everyone> {
  Withdrawals.rows().restrict_to("member_id = {account_id(member)}")
}

pub fn all_withdrawals() -> sql.Rows<Withdrawals> { Withdrawals.rows().read_only() }

// A statement may name these tables.
pub const plain_tables =
  tables.plain(["area", "product", "offer", "buying_group", "merger", "merger_group"])
