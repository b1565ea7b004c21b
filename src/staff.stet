// Who may sign in. Observers don't have to.
import net
import server/auth_throttle
import server/config
import ./reply { Refusal }

pub type Role = officer | clerk

// Only a valid token makes one of these.
pub type User { pub readonly name: Text, pub readonly role: Role }

pub type Staff { officers: config.Tokens, clerks: config.Tokens }

pub fn Staff.from_env() -> Staff {
  officers = config.tokens_from_env("OFFICERS")
  clerks = config.tokens_from_env("CLERKS")
  if officers.overlaps(clerks) or officers.names().any(name => clerks.has(name)) {
    fail config.exit_error(2, "OFFICERS and CLERKS can't share a name or a token")
  }

  Staff { officers, clerks }
}

pub fn Staff.sign_in(self, socket: net.Conn, role: Role, token: Str) -> User {
  tokens = match role {
    :officer => @officers
    :clerk => @clerks
  }

  match auth_throttle.verify_token_text(socket, token, tokens) {
    :valid(name) => User { name, role }
    :invalid => fail Refusal(:token, "that's no {role.name}'s token")
    :try_later => fail Refusal(:token, "too many wrong tokens, so try later")
  }
}
