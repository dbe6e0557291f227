import server/scenarios { kill, start }
import ./scenes {
  add_driver, add_pier, all_stops, ask, log_in, periods, set_hours, set_passes, sign_up, skip_to,
  try_hours, van, with_mission, with_server,
}

with scenarios

test "a coordinator lists up to 20 vans, whose shifts end after they begin" {
  with_server(() => {
    cora = log_in("cora")
    backward =
      `{"seats":8,"shifts":[{"from":"2027-03-01T20:00:00Z","until":"2027-03-01T08:00:00Z"}]}`
    expect cora.put("/vans/blue", backward).status() == 400
    expect cora.put("/vans/blue", `{"seats":0,"shifts":[]}`).status() == 400

    van = `{"seats":8,"shifts":[]}`
    expect sign_up("ann").put("/vans/blue", van).status() == 403
    for i in 0..20 { expect cora.put("/vans/v{i}", van).status() == 204 }
    expect cora.put("/vans/blue", van).text_at("error") == "too_many_vans"
    expect cora.get("/vans").int_at("vans.size") == 20
  })
}

test "a smaller van that still fits costs nobody their ride" {
  with_mission(mission => {
    gull = add_pier(mission)
    skip_to("10:00")
    _ = ask(sign_up("ann"), mission.ship, 4, "10:00", "16:00")
    _ = ask(sign_up("bo"), mission.ship, 3, "15:45", "19:00")
    _ = ask(sign_up("cy"), gull, 1, "14:30", "16:10")
    before = all_stops(mission)
    expect mission.cora.put("/vans/blue", van(5)).status() == 204
    expect all_stops(mission) == before
  })
}

test "only a coordinator makes a member a driver" {
  with_server(() => {
    (cora, dan) = (log_in("cora"), sign_up("dan"))
    passes = `{"passes":[{"gate":"north","valid_until":"2028-01-01T00:00:00Z"}]}`
    expect dan.put("/drivers/dan", passes).status() == 403
    expect cora.put("/drivers/nobody", passes).status() == 404
    expect cora.put("/drivers/dan", passes).status() == 204
    expect cora.get("/drivers").text_at("drivers.0.passes.0.gate") == "north"

    expect cora.delete("/drivers/dan").status() == 204
    expect cora.get("/drivers").int_at("drivers.size") == 0
  })
}

test "only a driver and the coordinators set and read that driver's hours" {
  with_mission(mission => {
    (cora, dan, ann) = (mission.cora, mission.dan, sign_up("ann"))
    expect dan.get("/drivers/dan/hours").body == "\{}"
    for (caller, until) in [(dan, "14:00"), (cora, "15:00")] {
      expect try_hours(caller, "dan", [("12:00", until)]).status() == 204
      expect caller.get("/drivers/dan/hours").json_at("hours") == periods([("12:00", until)])
    }

    for outsider in [add_driver(cora, "eve", "north"), ann] {
      for name in ["dan", "ann", "nobody"] {
        expect try_hours(outsider, name, []).status() == 403
        expect outsider.put("/drivers/{name}/hours", "\{}").status() == 403
        expect outsider.get("/drivers/{name}/hours").status() == 403
      }
    }

    for name in ["ann", "nobody"] {
      expect try_hours(cora, name, []).status() == 404
      expect cora.get("/drivers/{name}/hours").status() == 404
    }

    expect dan.put("/drivers/dan", `{"passes":[]}`).status() == 403
  })
}

test "a driver has up to 100 periods, which end after they begin" {
  with_mission(mission => {
    dan = mission.dan
    expect try_hours(dan, "dan", [("12:00", each("12:00", "11:00"))]).status() == 400
    expect dan.put("/drivers/dan/hours", "\{}").status() == 400
    for (count, status) in [(101, 400), (100, 204), (0, 204)] {
      hours = List<(Str, Str)>.filled(count, ("12:00", "13:00"))
      expect try_hours(dan, "dan", hours).status() == status
    }

    expect dan.get("/drivers/dan/hours").json_at("hours") == "[]"
  })
}

test "a driver's hours are listed, and outlast new passes and a restart" {
  with_mission(mission => {
    hours: List<(Str, Str)> = [("13:00", "15:00"), ("12:00", "13:00")]
    set_hours(mission.dan, hours)
    set_passes(mission.cora, "dan", ["south"])
    kill()
    start([])
    expect mission.dan.get("/drivers/dan/hours").json_at("hours") == periods(hours)
    expect mission.cora.get("/drivers").json_at("drivers.0.hours") == periods(hours)
  })
}
