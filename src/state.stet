// The stored data, and the rules that every change to it has to pass.
import server/saved_state { Tx }
import server/store

pub type Title = Text where 1 <= it.char_count() <= 200

// `head` is a member's id.
pub data Course { name: Title, head: Text }

pub type State { pub courses: store.Table<Text, Course> = store.Table() }
pub State is store.Tables

pub const database = saved_state.Database<State>.new()

pub const administrator_role = 1

pub State is saved_state.Stored {
  keeps_members = true

  fn rules(before: State, after: State, edit tx: Tx) {
    State { courses } = after  // A new table won't compile until it's listed here.

    heads_are_appointed = courses.all_changes(before.courses, (_, was, now) => {
      was?.head == now?.head or tx.role >= administrator_role
    })

    tx.guard_rule("only an administrator appoints a course's head", heads_are_appointed)
  }
}
