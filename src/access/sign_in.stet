// Finds out whose token a request came with. callers.stet decides what that allows.
part of access

// Whose token a request came with, and its hash. The admin's token is a setting, and has none.
pub type Bearer { id: Int, token_hash: [u8; 32]?, is_invitation: Bool }

// The server library keeps idempotency keys under this name. It tells even a caller whom `admit`
// refuses that a request was already done, so an invitation mustn't share its member's.
fn Bearer.key_owner(self) -> Text {
  if @is_invitation { "invitation {@id}" } else { "{@id}" }
}

data TokenOwner is Row { id: Int, has_invitation: Bool }

// This runs when a request's headers arrive, which can be seconds before its body does. So it gives
// no rights. `TokenHolder.admit` reads the token and the role in the request's own transaction.
pub fn sign_in(request: http.SignInRequest, admin_token: keys.Key) -> auth.SignIn<Bearer> {
  proof = auth.verify_key("ADMIN_TOKEN", request.bearer(), admin_token) catch e {
    return auth.key_unavailable(e)
  }

  if proof is not none {
    admin = Bearer { id: admin_id, token_hash: none, is_invitation: false }
    return auth.by_proof_lookup_with_id(proof, _ => :found(admin, 0), Bearer.key_owner)
  }

  auth.by_hash_with_id(request.bearer(), hash => look_up(request, hash), Bearer.key_owner)
}

fn look_up(request: http.SignInRequest, token_hash: [u8; 32]) -> auth.LookupResult<Bearer> {
  bearer = find_bearer(token_hash) else return :unknown
  if must_wait_for_body(request) { ask_again_with_body } else { :found(bearer, 0) }
}

fn find_bearer(token_hash: [u8; 32]) -> Bearer? {
  owner = try Accounts.whole().find_by_token<TokenOwner>("token_hash", token_hash)
  Bearer { id: owner.id, token_hash, is_invitation: owner.has_invitation }
}

// A token that's replaced before the body arrives mustn't reach its member's idempotency keys.
fn must_wait_for_body(request: http.SignInRequest) -> Bool {
  request.header("idempotency-key") is not none and request.with_body() is none
}

// Nothing is down. After `with_body` has returned none, this is the answer that has the server
// library read the body, and sign the request in again.
const ask_again_with_body: auth.LookupResult<Bearer> = :down
