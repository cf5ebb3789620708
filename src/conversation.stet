// All that a thread's screen shows. It's one query, so that its parts always agree.
import time
import server/backend { Now, User }
import ./access
import ./access { Viewer }
import ./state { Post, State, Topic }

pub data Said { author: Text, is_mine: Bool, text: Text, at: Moment }

pub type Entry = reply(Said)

pub data Conversation {
  id: Int,
  title: Text,
  topic: Topic,
  decide_by: time.Date,
  deadline: Moment,
  opening: Said,
  entries: List<Entry>,
  is_closed: Bool,
}

export query read(user: User, db: State, now: Now, id: Int) -> Conversation {
  viewer = access.viewer(db, user)
  thread = access.thread(db, viewer, id)
  opening = Post { author_id: thread.starter_id, text: thread.opening, at: thread.started_at }
  Conversation {
    id,
    title: thread.title,
    topic: thread.topic,
    decide_by: thread.decide_by,
    deadline: thread.deadline,
    opening: said(db, viewer, opening),
    entries: access.replies(db, viewer, id).map(post => :reply(said(db, viewer, post))),
    is_closed: thread.is_closed(now),
  }
}

fn said(db: State, viewer: Viewer, post: Post) -> Said {
  Said {
    author: db.person(post.author_id).name,
    is_mine: post.author_id == viewer.id,
    text: post.text,
    at: post.at,
  }
}
