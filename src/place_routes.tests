import server/scenarios { kill, start }
import ./scenes { log_in, sign_up, with_server }

with scenarios

test "only a coordinator adds a place, and it needs a time to every other" {
  with_server(() => {
    cora = log_in("cora")
    mall = `{"name":"Mall","minutes_to":{"center":10}}`
    expect sign_up("ann").put("/places/mall", mall).status() == 403
    expect cora.put("/places/mall", mall).status() == 204

    kill()
    start([])
    expect cora.put("/places/market", mall).text_at("error") == "missing_travel_time"
    expect log_in("ann").get("/places").json_at("places.0.minutes_to") == `{"mall":10}`
  })
}
