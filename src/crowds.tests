// What everyone else gets while many selections are being read.
import keys
import tasks
import server/scenarios { TestClient, set_peer, wait }
import ./scenes { ask, new_user, selection_path, two_nearby, with_catalog }

with scenarios, Keys, keys.KeyChecks = scenes.test_keys()

// Sends a selection for each of the crowd, and holds them up partway through. `meanwhile` mustn't
// have to wait for them, and each still has to get its answer.
fn amid_selections(crowd: [TestClient], meanwhile: fn()) {
  answer = ask(two_nearby).body
  set_peer("sql", :slow(2s))
  (replies, waited) = tasks.all(
    () => tasks.map_index(crowd.size, at => crowd[at].get(selection_path(two_nearby))),
    () => {
      wait(20.5s)
      set_peer("sql", :ok)  // This doesn't release the reads that are already waiting.
      began_at = Clock.monotonic()
      meanwhile()
      Clock.monotonic() - began_at
    },
  )

  expect waited < 1s
  expect replies.all(reply => reply.body == answer)
}

const fault_json: Str = `{"kind":"clock","starts_at":"2026-01-01T00:00:00Z"}`

test "a technician logs a fault while a researcher tries twenty selections" {
  with_catalog(() => {
    technician = new_user(:technician)
    amid_selections(List.filled(20, new_user(:researcher)), () => {
      expect technician.post("/stations/A/faults", fault_json).status() == 201
    })
  })
}

test "however a crowd's selections are shared among accounts, other work goes on" {
  (accounts, selections) = each((1, 30), (2, 16), (5, 30), (20, 20))
  with_catalog(() => {
    researchers = List.filled_by(accounts, _ => new_user(:researcher))
    (technician, analyst) = (new_user(:technician), new_user(:analyst))
    amid_selections(List.filled_by(selections, at => researchers[at % accounts]), () => {
      expect technician.post("/stations/A/faults", fault_json).status() == 201
      expect analyst.patch("/events/1", `{"magnitude":2}`).status() == 200
      for path in ["/stations", "/stations/A", "/events", "/events/1", "/events/1/coverage"] {
        expect researchers[0].get(path).status() == 200
      }

      // No account can use up the turns by itself.
      if accounts == 1 {
        expect analyst.get(selection_path(two_nearby)).status() == 200
      }
    })
  })
}
