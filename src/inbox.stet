// The routes by which maintainers read their notifications. They share one list, and each has their
// own place in it.
import error
import json { Json }
import server/http { Request, Response, Staff }
import server/verbs { Verbs }
import ./fact { Fact }
import ./paging { Page }
import ./state { Cause, database }

pub fn add_routes(edit router: http.Router<Text>) {
  router.read("GET /notifications", list)
  router.write("PUT /notifications/read", mark_read)
}

data NotificationView is Json {
  number: Int,
  issue: Int,
  comment: Int,
  author: Text,
  cause: Cause,
  new_facts: List<Fact>,
  has_prose: Bool,
  at: Moment,
}

// Lists the unread notifications, oldest first. Nobody is told of their own comment, or of a
// correction that they made.
fn list(caller: Staff<Text>, request: Request, wanted: paging.Wanted) -> Page<NotificationView> {
  database.read(request, state => {
    unread = state.notifications.all().after(state.last_read.get(caller.id) else 0)
    paging.reply(unread.page(wanted.from, wanted.limit, (number, notification) => {
      comment =
        state.comments.get(notification.comment) else panic("a notification goes with its comment")
      if comment.author.id == caller.id or notification.corrected_by == caller.id { return none }

      NotificationView {
        number,
        issue: notification.comment.0,
        comment: notification.comment.1,
        author: comment.author.name,
        cause: notification.cause,
        new_facts: notification.new_facts,
        has_prose: comment.has_prose,
        at: notification.at,
      }
    }))
  })
}

data ReadMark is Json { through: Size }

fn mark_read(caller: Staff<Text>, request: Request, mark: ReadMark) -> Response {
  database.write(request, caller, (state, tx) => {
    // A mark past the end would hide notifications that are still to come.
    error.check(mark.through <= state.last_notification, "there's no such notification yet")
    state.last_read.put(tx.user_id, mark.through)
    http.empty(204)
  })
}
