// Who may see and do what. Queries and mutations get their rows from these functions, and don't
// test the caller themselves.
import server/backend { User }
import ./state { State, Thread }

pub fn threads(db: State, _user: User) -> List<(Int, Thread)> { db.threads.all().to_list() }
