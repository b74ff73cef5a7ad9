import server/scenarios { anonymous }
import ./scenes { admin, with_server, with_token }

with scenarios

test "only the admin adds people" {
  with_server(() => {
    ann = `{"name":"Ann","role":"sentry"}`
    expect anonymous().post("/people", ann).status() == 401
    expect with_token("guess", "not the admin's token at all").post("/people", ann).status() == 401
    expect admin().post("/people", ann).int_at("id") == 1
  })
}

test "a person needs a name and a known role" {
  with_server(() => {
    expect admin().post("/people", `{"name":" ","role":"sentry"}`).status() == 400
    expect admin().post("/people", `{"name":"Ann","role":"admin"}`).status() == 400
  })
}
