import server/scenarios
import ./scenes { log_in, sign_up, with_server }

with scenarios

test "a coordinator lists up to 20 vans, whose shifts end after they begin" {
  with_server(() => {
    cora = log_in("cora")
    backward =
      `{"seats":8,"shifts":[{"from":"2027-03-01T20:00:00Z","until":"2027-03-01T08:00:00Z"}]}`
    expect cora.put("/vans/blue", backward).status() == 400
    expect cora.put("/vans/blue", `{"seats":0,"shifts":[]}`).status() == 400

    van = `{"seats":8,"shifts":[]}`
    expect sign_up("ann").put("/vans/blue", van).status() == 403
    for i in 0..20 { expect cora.put("/vans/v{i}", van).status() == 204 }
    expect cora.put("/vans/blue", van).text_at("error") == "too_many_vans"
    expect cora.get("/vans").int_at("vans.size") == 20
  })
}

test "only a coordinator makes a member a driver" {
  with_server(() => {
    (cora, dan) = (log_in("cora"), sign_up("dan"))
    passes = `{"passes":[{"gate":"north","valid_until":"2028-01-01T00:00:00Z"}]}`
    expect dan.put("/drivers/dan", passes).status() == 403
    expect cora.put("/drivers/nobody", passes).status() == 404
    expect cora.put("/drivers/dan", passes).status() == 204
    expect cora.get("/drivers").text_at("drivers.0.passes.0.gate") == "north"

    expect cora.delete("/drivers/dan").status() == 204
    expect cora.get("/drivers").int_at("drivers.size") == 0
  })
}
