// A selection or a list is never answered with a name in its query ignored.
import keys
import server/scenarios { anonymous }
import ./scenes { admin, enter_event, with_server }

with scenarios, Keys, keys.KeyChecks = scenes.test_keys()

const selection_path: Str = "/selection?min_stations=3&max_nearest_km=50&max_gap_degrees=180"

test "a mistyped name is refused, and doesn't select the wrong events" {
  with_server(() => {
    _ = enter_event("2025-01-04T00:52:21Z", 9.05, 39.9)
    for (path, name) in [
      ("{selection_path}&to=2025-01-02T00:00:00Z", "to"),
      ("{selection_path}&min_magnitude=3", "min_magnitude"),
      ("{selection_path}&Until=", "Until"),
      ("/events?from=2025-01-01T00:00:00Z", "from"),
    ] {
      refusal = admin().get(path)
      expect refusal.status() == 400 and refusal.text_at("field") == name
      expect anonymous().get(path).status() == 401
    }
  })
}
