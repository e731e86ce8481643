// Finds whose token a request has. Any member may both host and travel. Staff also manage the
// accounts.
part of access

// In order of rank, since the library knows a role by its number.
pub type Role = member | staff
pub Role is Json
pub Role is Row

// The first migration adds this account, which is staff.
pub const admin_id = 1

// The admin's token is a setting. Every other is stored, as its hash.
pub type Token { pub readonly account_id: Int, stored_hash: [u8; 32]? }

// The library keeps a member's rows, stored replies and limits under this name.
pub fn Token.owner_id(self) -> Text { "{@account_id}" }

data TokenOwner is Row { id: Int, role: Role }

pub fn sign_in(request: http.SignInRequest, admin_token: keys.Key) -> auth.SignIn<Token> {
  proof = auth.verify_key("ADMIN_TOKEN", request.bearer(), admin_token) catch e {
    return auth.key_unavailable(e)
  }

  if proof is not none {
    admin = Token { account_id: admin_id, stored_hash: none }
    return auth.by_proof_lookup_with_id(proof, _ => :found(admin, Int(Role.staff)), Token.owner_id)
  }

  auth.by_hash_with_id(request.bearer(), hash => find_token(request, hash), Token.owner_id)
}

fn find_token(request: http.SignInRequest, hash: [u8; 32]) -> auth.LookupResult<Token> {
  owner = Accounts.whole().find_by_token<TokenOwner>("token_hash", hash) else return :unknown

  // `:down` means "I can't say yet". Before the body has come, that's no error: the library reads
  // the body, and calls `sign_in` again. If this answered at once, a token that was ended while a
  // body took over 3 seconds would get 503, and not 401.
  if request.with_body() is none { return :down }
  :found(Token { account_id: owner.id, stored_hash: hash }, Int(owner.role))
}
