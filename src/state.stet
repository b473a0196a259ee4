// The stored data, and the rules that every change to it has to pass.
import server/saved_state { Tx }
import server/store

pub type Title = Text where 1 <= it.char_count() <= 200

// `head` and `instructors` are members' ids.
pub data Course { name: Title, head: Text, instructors: List<Text> = [] }

pub data CourseIndexes { teacher: store.Index<Text> }

pub CourseIndexes is store.Indexes<Text, Course> {
  fn add_keys(edit self, _id: Text, course: Course) {
    @teacher.add(course.head)
    for instructor in course.instructors { @teacher.add(instructor) }
  }
}

pub type State {
  pub courses: store.Table<Text, Course, store.InMemory, CourseIndexes> = store.Table(),
}

pub State is store.Tables

pub const database = saved_state.Database<State>.new()

pub const administrator_role = 1

pub fn State.is_head(self, member: Str, course: Str) -> Bool {
  @courses.get(course) is some(row) and row.head == member
}

pub fn State.teaches(self, member: Str, course: Str) -> Bool {
  @courses.get(course) is some(row) and (row.head == member or row.instructors.has(member))
}

pub State is saved_state.Stored {
  keeps_members = true

  fn rules(before: State, after: State, edit tx: Tx) {
    State { courses } = after  // A new table won't compile until it's listed here.

    heads_are_appointed = courses.all_changes(before.courses, (_, was, now) => {
      was?.head == now?.head or tx.role >= administrator_role
    })

    tx.guard_rule("only an administrator appoints a course's head", heads_are_appointed)

    heads_choose_instructors = courses.all_changes(before.courses, (id, was, now) => {
      was is none or was?.instructors == now?.instructors or before.is_head(tx.user_id, id)
    })

    tx.guard_rule("only a course's head chooses its instructors", heads_choose_instructors)
  }
}
