// Who may see and do what. Queries and mutations get their rows from these functions, and don't
// test the caller themselves.
import calls
import server/backend { User }
import ./roles { Role }
import ./state { Post, Settings, State, Thread }

// A caller who is in the family. Only this module can make one, so no export can skip the check.
pub check Viewer { pub readonly id: Text, pub readonly role: Role }

pub fn viewer(db: State, user: User) -> Viewer {
  role = db.role_of(user.id) else fail calls.forbidden("You aren't part of this family's space.")
  Viewer { id: user.id, role }
}

pub fn settings(db: State, _viewer: Viewer) -> Settings { db.settings }

// Everyone in the family may read every thread.
pub fn threads(db: State, _viewer: Viewer) -> List<(Int, Thread)> { db.threads.all().to_list() }

pub fn thread(db: State, _viewer: Viewer, id: Int) -> Thread {
  db.threads.get(id) else fail calls.not_found("There's no such thread.")
}

pub fn replies(db: State, _viewer: Viewer, thread_id: Int) -> List<Post> {
  db.replies.all().under(thread_id).values()
}

// Refuses unless people can add to this thread now.
pub fn check_open(db: State, viewer: Viewer, thread_id: Int, now: Moment) {
  if thread(db, viewer, thread_id).is_closed(now) { fail calls.invalid("This thread has closed.") }
}
