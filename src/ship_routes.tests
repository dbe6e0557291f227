import server/scenarios
import ./scenes { log_in, sign_up, with_server }

with scenarios

test "only a coordinator lists ships and changes their departures" {
  with_server(() => {
    (cora, ann) = (log_in("cora"), sign_up("ann"))
    tern = `{"name":"Tern","berth":"quay","departs_at":"2027-03-01T20:00:00Z"}`
    expect cora.post("/ships", tern).text_at("field") == "berth"
    _ = cora.put("/places/quay", `{"name":"Quay","gate":"north","minutes_to":{"center":15}}`)
    id = cora.post("/ships", tern).text_at("id")

    earlier = `{"departs_at":"2027-03-01T18:00:00+02:00"}`
    expect ann.patch("/ships/{id}", earlier).status() == 403 and ann.get("/ships").status() == 403
    expect cora.patch("/ships/{id}", earlier).int_at("ship.boarding_minutes") == 60
    expect cora.get("/ships").text_at("ships.0.departs_at") == "2027-03-01T16:00:00.000Z"
  })
}
