import json
import server/scenarios { kill, start }
import ./scenes { book, expect_return, log_in, sign_up, time, with_server, with_two_vans }

with scenarios

test "only a coordinator adds a place, and it needs a time to every other" {
  with_server(() => {
    cora = log_in("cora")
    mall = `{"name":"Mall","minutes_to":{"center":10}}`
    expect sign_up("ann").put("/places/mall", mall).status() == 403
    expect cora.put("/places/mall", mall).status() == 204

    kill()
    start([])
    expect cora.put("/places/market", mall).text_at("error") == "missing_travel_time"
    expect log_in("ann").get("/places").json_at("places.0.minutes_to") == `{"mall":10}`
  })
}

test "the way to a place may take longer than the way from it" {
  with_two_vans((mission, _) => {
    cora = mission.cora
    quay = json.object()
      .put("name", "Quay")
      .put("gate", "north")
      .object("minutes_to", json.object().put("center", 15).put("mall", 20).put("pier", 10))
      .object("minutes_from", json.object().put("mall", 24))
    expect cora.put("/places/quay", quay.finish()).status() == 204
    places = cora.get("/places")
    expect places.text_at("places.1.code") == "mall" and places.text_at("places.2.code") == "quay"
    expect places.int_at("places.2.minutes_to.mall") == 20
    expect places.int_at("places.1.minutes_to.quay") == 24

    id = book("ann", mission.ship)
    ride = cora.get("/rides/{id}")
    expect ride.text_at("outward.pickup_at") == time("10:25")
    expect ride.text_at("outward.arrives_at") == time("10:45")
    expect_return(mission, id, "15:21", "15:45")
  })
}
