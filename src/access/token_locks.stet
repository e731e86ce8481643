// A token can be ended just after `sign_in` has found it. So a handler takes a Member or Staff,
// which looks for the token again in the handler's own transaction. A query then sees the database
// as it was while they had their token, and a change holds the token until it's saved or undone.
part of access

pub check Member { pub readonly id: Int, by: SignedIn<Token> }

pub Member is verbs.Caller<Token> {
  checks = ["token"]

  fn admit(take by: SignedIn<Token>, _given: (), edit tx: Tx) -> Member {
    check_token_and_hold_if_writing(edit tx, by)
    Member { id: by.id.account_id, by }
  }
}

// Staff can only reach rows through `lock_accounts`, and that's what holds their token.
pub check Staff { by: http.Staff<Token> }

pub Staff is verbs.Caller<Token> {
  checks = ["token"]

  fn admit(take by: http.Staff<Token>, _given: (), edit tx: Tx) -> Staff {
    check_token(edit tx, http.caller_of_staff(by))
    Staff { by }
  }
}

// Waits for the writes that hold a token, and makes later ones wait. A lock on one row wouldn't do,
// since Postgres lets those who share it pass a waiter, so a busy thief could hold it for good. The
// table is locked before the caller's own token, so that staff can't wait for each other.
pub fn lock_accounts(edit tx: Tx, staff: Staff) -> sql.Writable<Accounts, sql.Everyone> {
  tx.execute("lock table account in exclusive mode")
  hold_token(edit tx, http.caller_of_staff(staff.by))
  Accounts.whole().for_staff(staff.by)
}

fn check_token(edit tx: Tx, by: SignedIn<Token>) {
  _ = tx.one<Int>("select id from {token_account(by)}") else fail token_ended()
}

// A transaction that can't write can't lock a row either. One statement both checks the token and
// asks which kind this is, so that a query needs no other.
fn check_token_and_hold_if_writing(edit tx: Tx, by: SignedIn<Token>) {
  may_write = tx.one<Bool>("""
    select current_setting('transaction_read_only') = 'off' from {token_account(by)}
    """)
    else fail token_ended()
  if may_write { hold_token(edit tx, by) }
}

// If the token was ended after this transaction began, the lock is a conflict, so it begins again.
fn hold_token(edit tx: Tx, by: SignedIn<Token>) {
  _ = tx.one<Int>("select id from {token_account(by)} for share") else fail token_ended()
}

// The caller's account, for as long as it has the token that they signed in with. The admin's
// never has a stored one.
fn token_account(by: SignedIn<Token>) -> sql.Writable<Accounts> {
  Accounts.writable(by.owner()).where("token_hash is not distinct from {by.id.stored_hash}")
}

// These are the library's words for a token that it doesn't know.
fn token_ended() -> error.Error { error.new(401, "sign in to do this") }
