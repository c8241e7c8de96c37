// Who may do what.
import server/scenarios { anonymous }
import ./scenes { admin, new_user, station_json, with_server }

with scenarios, Keys, KeyChecks = scenes.test_keys()

test "only an admin hands out tokens, and a new token ends the last one" {
  with_server(() => {
    technician = new_user(:technician)
    expect technician.post("/stations", station_json("FURI")).status() == 201
    expect technician.post("/accounts/2/token", "").status() == 403
    expect admin().post("/accounts/2/token", "").status() == 201
    expect technician.post("/stations", station_json("AAE")).status() == 401
    expect anonymous().post("/stations", station_json("AAE")).status() == 401
  })
}
