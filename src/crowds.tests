// What everyone else gets while many selections are being read.
import keys
import tasks
import server/scenarios { TestClient, set_peer, wait }
import ./batches { with_catalog }
import ./scenes { admin, new_user }

with scenarios, Keys, keys.KeyChecks = scenes.test_keys()

const selection_path: Str = "/selection?min_stations=2&max_nearest_km=20&max_gap_degrees=360"

// Sends a selection for each of the crowd, and holds them up partway through. `meanwhile` mustn't
// have to wait for them, and each still has to get its answer.
fn amid_selections(crowd: [TestClient], meanwhile: fn()) {
  answer = admin().get(selection_path).body
  set_peer("sql", :slow(2s))
  (replies, waited) = tasks.all(
    () => tasks.map_index(crowd.size, at => crowd[at].get(selection_path)),
    () => {
      wait(20.5s)
      set_peer("sql", :ok)  // This doesn't release the reads that are already waiting.
      began_at = Clock.monotonic()
      meanwhile()
      Clock.monotonic() - began_at
    },
  )

  expect waited < 1s
  expect replies.all(reply => reply.body == answer)
}

const fault_json: Str = `{"kind":"clock","starts_at":"2026-01-01T00:00:00Z"}`

test "a technician logs a fault while a researcher tries twenty selections" {
  with_catalog(() => {
    technician = new_user(:technician)
    amid_selections(List.filled(20, new_user(:researcher)), () => {
      expect technician.post("/stations/A/faults", fault_json).status() == 201
    })
  })
}
