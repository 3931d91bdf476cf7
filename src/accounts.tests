import server/scenarios { anonymous }
import ./scenes { admin, hire, with_server, with_token }

with scenarios

test "only the admin adds accounts" {
  with_server(() => {
    body = `{"name":"bo","role":"engineer"}`
    expect anonymous().post("/accounts", body).status() == 401
    expect with_token("eve", "a guess").post("/accounts", body).status() == 401
    expect hire("ann", :engineer).post("/accounts", body).status() == 403
    expect admin().post("/accounts", body).status() == 201
    expect admin().post("/accounts", `{"name":"cy","role":"boss"}`).status() == 400
  })
}
