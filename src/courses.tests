import server/scenarios
import ./scenes { log_in, sign_up, with_server }

with scenarios

test "only an administrator creates a course, for a head who has joined" {
  with_server(() => {
    (office, ann) = (log_in("office"), sign_up("ann"))
    expect ann.post("/courses", `{"name":"French 1","head":"ann"}`).status() == 403
    expect office.post("/courses", `{"name":"French 1","head":"bo"}`).status() == 400

    created = office.post("/courses", `{"name":"French 1","head":"ann"}`)
    expect created.status() == 201 and created.text_at("head") == "ann"
  })
}
