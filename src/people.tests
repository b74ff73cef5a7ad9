import server/scenarios { anonymous }
import ./scenes { admin, hire, with_server, with_token }

with scenarios

test "only the admin adds people" {
  with_server(() => {
    ann = `{"name":"Ann","role":"sentry"}`
    expect anonymous().post("/people", ann).status() == 401
    expect with_token("guess", "not the admin's token at all").post("/people", ann).status() == 401
    expect admin().post("/people", ann).int_at("id") == 1
  })
}

test "a person needs a name and a known role" {
  with_server(() => {
    expect admin().post("/people", `{"name":" ","role":"sentry"}`).status() == 400
    expect admin().post("/people", `{"name":"Ann","role":"admin"}`).status() == 400
  })
}

test "only the admin hands out tokens" {
  with_server(() => {
    sue = hire("Sue", each("sentry", "blaster", "supervisor"))
    expect sue.client.post("/people", `{"name":"Ann","role":"sentry"}`).status() == 403
    expect sue.client.post("/people/{sue.id}/token", "").status() == 403
    expect sue.client.delete("/people/{sue.id}/token").status() == 403
    expect admin().post("/people/99/token", "").status() == 404
  })
}

test "a token stops working once it's replaced or revoked" {
  with_server(() => {
    ann = hire("Ann", "sentry")
    expect ann.client.get("/people").json_at("items") == `[{"id":1,"name":"Ann","role":"sentry"}]`

    renewed = with_token("Ann", admin().post("/people/{ann.id}/token", "").text_at("token"))
    expect ann.client.get("/people").status() == 401
    expect renewed.get("/people").status() == 200

    expect admin().delete("/people/{ann.id}/token").status() == 204
    expect renewed.get("/people").status() == 401
  })
}
