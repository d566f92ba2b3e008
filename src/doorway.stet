// Turns away a write from someone who is waiting before it reaches its route. If the mutation
// refused it, or the page canceled it, the store would save that under the call's idempotency key,
// and a stranger could fill the disk with those. Each mutation still makes its own check, which is
// the one that's proved.
import error
import server/http
import ../share/joining { no_renaming_yet }
import ./access
import ./state { database }

// A route that's open to visitors has no caller, so it needn't be listed.
const open_to_waiting: List<Text> = ["/_calls/account/change_password", "/_calls/sign_out"]

pub data Doorway {}

pub Doorway is http.Order<Text> {
  fn answer(self, edit arrived: http.Arrived<Text>, steps: http.OrderSteps<Text>) -> http.Response {
    path = Text(arrived.request().path)
    if arrived.request().may_write()
        and not open_to_waiting.has(path)
        and arrived.caller() is some(id)
        and database.members().get(id) is some(caller)
        and not access.is_let_in(caller.role) {
      if path == "/_calls/account/rename" { fail error.forbidden(no_renaming_yet) }
      fail error.forbidden(access.ask_to_be_let_in, code: "waiting")
    }

    http.UsualOrder {}.answer(edit arrived, steps)
  }
}
