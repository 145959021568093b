// Who is calling, and which rows they may reach.

import error
import json { Json }
import settings
import sql { Row }
import unicode
import server/auth
import server/config
import server/db { Tx }
import server/http { SignedIn, Staff }
import server/row_ids
import server/tables
import server/verbs

// In order of rank, since the library knows a role by its number. Each may do all that the ones
// before it may.
pub type Role = member | coordinator | trustee
pub Role is Json
pub Role is Row

// Anyone who has a token, whatever their role.
pub type Member = SignedIn<Text>

// A coordinator or a trustee.
pub type Coordinator = verbs.HasRole<Text, coordinator_rank>
const coordinator_rank = 1
expect coordinator_rank == Int(Role.coordinator)

// Trustees are the server's staff.
pub type Trustee = Staff<Text>

data TokenOwner is Row { id: Int, role: Role }
const admin_id: Str = "admin"

// Fails if the token could be guessed, or if no request could carry it. It's read as a secret,
// since a `keys.Key` doesn't show its characters.
pub fn read_admin_token() -> config.Tokens {
  secret = settings.secret("ADMIN_TOKEN") else fail config.invalid("ADMIN_TOKEN", "it isn't set")
  token: Str = secret.expose()
  if token.size < 16 {
    fail config.invalid("ADMIN_TOKEN", "it's under 16 bytes, so it could be guessed")
  }

  if token.starts_with(" ") or token.ends_with(" ") {
    fail config.invalid("ADMIN_TOKEN", "it begins or ends with a space, so it couldn't sign in")
  }

  if token.chars.any(c => unicode.category(c) is :control) {
    fail config.invalid(
      "ADMIN_TOKEN",
      "it has a control character, such as a newline, so it couldn't sign in",
    )
  }

  config.token_from_env("ADMIN_TOKEN", owner: "ADMIN_TOKEN")
}

// The token in ADMIN_TOKEN signs in as a trustee who has no account, so that a club can't lock
// itself out. Every other token is stored, as its hash.
pub fn sign_in(request: http.SignInRequest, admin_token: config.Tokens) -> auth.SignIn<Text> {
  proof = auth.verify_token(request.bearer(), admin_token)
  if proof is not none {
    return auth.by_proof_lookup(proof, _ => :found(copy admin_id, Int(Role.trustee)))
  }

  auth.by_hash(request.bearer(), hash => {
    owner = Accounts.whole().find_by_token<TokenOwner>("token_hash", hash) else return :unknown
    :found("{owner.id}", Int(owner.role))
  })
}

// A trustee may have been removed since their request signed in. This fails if so, and otherwise
// locks their account, so that a removal isn't answered until their change has been saved.
pub fn hold_account(trustee: Trustee, edit tx: Tx) {
  if trustee.id == admin_id { return }

  id = trustee.id.to_int() else panic("every other caller signs in by their account's id")
  if tx.find_for_update<TokenOwner>(accounts(trustee), id) is none {
    fail error.new(401, "this account has been removed")
  }
}

pub type Accounts {}

Accounts is tables.OfMember {
  name = "account"
  member_column = "id"
}

pub fn accounts(trustee: Trustee) -> sql.Writable<Accounts, sql.Everyone> {
  Accounts.whole().for_staff(trustee)
}

// Anyone in the club may read every system. They're written only by stored.stet, a whole system at
// a time.
pub type Repeaters {}
Repeaters is tables.Shared { name = "repeater" }

pub Repeaters is row_ids.Table {
  Key = Int
  fn column() -> row_ids.Column { Repeaters.whole().ids_in("id") }
}

pub type Sites {}
Sites is tables.Shared { name = "site" }

pub Sites is row_ids.Table {
  Key = Int
  fn column() -> row_ids.Column { Sites.whole().ids_in("id") }
}

pub type Plans {}
Plans is tables.Shared { name = "plan" }

pub fn repeaters(_: Member) -> sql.Rows<Repeaters> { Repeaters.rows().read_only() }
pub fn repeaters_for_trustee(_: Trustee) -> sql.Rows<Repeaters> { Repeaters.rows().read_only() }
pub fn sites(_: Member) -> sql.Rows<Sites> { Sites.rows().read_only() }
pub fn plans(_: Member) -> sql.Rows<Plans> { Plans.rows().read_only() }
