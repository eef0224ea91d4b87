// Technicians' accounts and sessions.
import error
import json { Json }
import unicode
import server/account { Password }
import server/auth
import server/db { Tx }
import server/http { Anyone, NoLimit, Request, Response, SignedIn, Staff }
import server/members
import server/members_sql
import server/verbs { Verbs }
import ./records

// Benches are shared, so a session that someone forgets to end doesn't last until the next day.
const accounts = members_sql.Accounts { options: members.Options { lifetime: 12h } }

pub const admin_role = 1

pub fn add_routes(edit router: http.Router<Text>) {
  // Ending a session or closing an account never discards a draft: none of these routes can reach
  // one to change it.
  claim never uses records.update_work

  router.with(members.slow, group => {
    group.write("POST /technicians", add_technician)
    group.write("POST /login", log_in)
    group.write("POST /password", change_password)
  })

  router.write("POST /logout", log_out)
  router.change_after("POST /technicians/:name/close", find_account, close_account)
  router.change_after("POST /technicians/:name/reopen", find_account, reopen_account)
}

pub fn identify(request: http.SignInRequest) -> auth.SignIn<Text> {
  claim never uses records.update_work  // Nor can finding that a session has expired.

  members_sql.identify_caller(request, accounts)
}

pub fn add_first_admin() {
  members.add_admin_from_env("ADMIN_NAME", "ADMIN_PASSWORD", accounts, admin_role)
}

data NewTechnician is Json { name: Text, password: Password }

fn add_technician(_: Staff<Text>, request: Request, new: NewTechnician) -> Response {
  members.sign_up(request, members.Login(new.name, new.password), accounts, (tx, member) => {
    records.mark_first_password(edit tx, member.owner())
    member.to_member().to_response(201)
  })
}

// Returns the account's id. The library looks names up outside a transaction, which is safe since
// an account is never renamed or removed. A name may be an email address, and nothing here confirms
// one, so `by_name` wouldn't find it.
fn find_account(_: Staff<Text>, take _: http.CallKey, name: Str) -> Text {
  error.found(members_sql.any_by_name(name)).id
}

// These two don't use `members.as_staff`, since that wouldn't cover an admin who has left.

fn close_account(admin: Staff<Text>, edit tx: Tx, id: Text) {
  claim before members.disable(_, closed, _, _) { closed == id and closed != admin.id }
  claim if succeeds { members.disable returned _ }

  if id == admin.id {
    fail error.conflict("you can't close your own account", "own_account")
  }

  members.disable(edit tx, id, members.allowed_by_app(), accounts)
}

fn reopen_account(_: Staff<Text>, edit tx: Tx, id: Text) {
  members.enable(edit tx, id, members.allowed_by_app(), accounts)
}

fn log_in(_: Anyone<NoLimit>, request: Request) -> Response {
  members.log_in_by_name(request, accounts)
}

fn log_out(caller: SignedIn<Text>, request: Request) -> Response {
  members.log_out(request, caller, accounts)
}

data PasswordChange is Json { password: Password, new_password: Password }

fn password_text(body: json.Doc, field: Str) -> Text {
  body.at(field).as_text() else panic("the body was read as a PasswordChange")
}

// A Password can't be compared, so this goes by the body's text. Passwords are hashed in NFC, so
// two that only encode their accents differently are the same one.
fn repeats_password(body: json.Doc) -> Bool {
  unicode.nfc(password_text(body, "password")) == unicode.nfc(password_text(body, "new_password"))
}

// This ends all of the caller's sessions, and replies with a new one.
fn change_password(
  caller: SignedIn<Text>,
  request: Request,
  body: http.Later<json.Doc>,
  change: PasswordChange,
) -> Response {
  sent = body.read()
  members.new_password(
    request,
    caller,
    change.password,
    change.new_password,
    accounts,
    // This only runs if the old password was right and the new one is allowed, so both are short.
    // Failing undoes the change.
    (tx, member) => {
      error.check(
        not repeats_password(sent),
        "the new password has to be a different one",
        "same_password",
      )
      records.clear_first_password(edit tx, caller.owner())
      member.to_response()
    },
  )
}
