// A user for tests that don't sign in.
pub fn user(name: Str, role: Role) -> User { User { name, role } }
