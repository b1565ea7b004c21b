// Sessions for tests that have no connection.

pub fn signed_in(user: User) -> Session { Session { user } }

pub fn watching() -> Session { Session { next_news: 1 } }
