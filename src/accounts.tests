// Tokens are secret, and only an admin may know who has an account.
import json
import keys
import server/db { Schema }
import server/scenarios { anonymous, as_user, checkpoint, count_writes_containing, start }
import server/test_db
import server/two_worlds
import ./database { Migrations }
import ./main
import ./scenes { admin, admin_token, new_user, with_server, with_token }

with scenarios, Keys, keys.KeyChecks = scenes.test_keys()

fn account_json(name: Str) -> Text {
  json.object().text("name", name).text("role", "analyst").finish()
}

test "an account's name has 1 to 100 characters, however many bytes they take" {
  with_server(() => {
    expect admin().post("/accounts", account_json("አ".repeat(100))).status() == 201
    for length in [0, 101] {
      refusal = admin().post("/accounts", account_json("አ".repeat(length)))
      scenes.expect_refused(refusal, field: "name")
    }
  })
}

test "a token is never stored, logged or shown again" {
  with_server(() => {
    since = checkpoint()
    id = admin().post("/accounts", account_json("Hirut Bekele")).int_at("id")
    retrier = admin().with_header("idempotency-key", "k")
    token = retrier.post("/accounts/{id}/token", "").text_at("token")
    hirut = as_user("hirut").with_header("authorization", "Bearer {token}")
    expect hirut.get("/events").status() == 200
    expect not admin().get("/accounts").contains(token)

    expect not retrier.post("/accounts/{id}/token", "").contains(token)
    expect hirut.get("/events").status() == 401

    expect count_writes_containing("Hirut Bekele") > 0  // So it would find a token too.
    for secret in [token[..], admin_token] {
      expect count_writes_containing(secret) == 0 and since.places_reached(secret).is_empty()
    }
  })
}

test "nobody but an admin can tell that an account was added" {
  set_time_limit(2m)
  two_worlds.run(with_server, worlds => {
    outsiders = [new_user(:researcher), new_user(:technician), new_user(:analyst), anonymous()]
    _ = worlds.secretly(
      owner: admin(),
      outsiders,
      () => admin().post("/accounts", account_json("Hirut Bekele")),
    )

    // The search can't make up this request by itself.
    _ = scenes.add_station("FURI", 8.9, 38.7)
    id = scenes.enter_event("2025-01-04T00:00:00Z", 9.3, 40.0)
    body = `{"arrivals":[{"station":"FURI","phase":"P","time":"2025-01-04T00:00:21Z"}]}`
    statuses = outsiders.map(outsider => outsider.post("/events/{id}/arrivals", body).status())
    expect statuses == [403, 403, 204, 401]
  })
}

test "ADMIN_TOKEN can't be ended by a request, so one to replace it is refused" {
  with_server(() => {
    refusal = admin().post("/accounts/1/token", "")
    expect refusal.status() == 409 and refusal.contains("ADMIN_TOKEN")
    expect admin().get("/accounts").status() == 200
  })
}

test "the server only starts if ADMIN_TOKEN has 16 bytes or more" {
  with_server(() => {
    scenarios.kill()
    Keys.put("ADMIN_TOKEN", "0123456789abcde")
    refused = scenarios.run_command("")
    expect refused.exit_code == 2 and refused.stderr.contains("ADMIN_TOKEN")

    Keys.put("ADMIN_TOKEN", "0123456789abcdef")
    start([])
    expect with_token("admin", "0123456789abcdef").get("/stations").status() == 200
  })
}

// Account 1 is the first admin, and the others have one role each.
type AccountId = Int where 1 <= it <= 5
type Renewal = by_request(AccountId) | by_setting
type Renewals = List<Renewal> where it.size <= 6

test "an account signs in with its newest token, and with no other" (renewals: Renewals) {
  with_server(() => {
    var holders = Map.of_pairs([(1, List.filled(1, admin()))])
    for at, role in Role.all { holders[at + 2] = [new_user(role)] }

    // Every run ends by renewing each token in each way.
    endings = List.filled_by(5, at => Renewal.by_request(at + 1)) + [Renewal.by_setting]
    var setting = Text(admin_token)
    for at, renewal in renewals + endings {
      match renewal {
        :by_request(id) => {
          reply = with_token("admin", setting).post("/accounts/{id}/token", "")
          is_refused = id == 1 and reply.status() == 409
          if not is_refused { holders[id].push(with_token("new", reply.text_at("token"))) }
        }
        :by_setting => {
          setting = "{admin_token}, number {at}"
          Keys.put("ADMIN_TOKEN", setting)
          start([])
          holders[1].push(with_token("admin", setting))
        }
      }

      for _, clients in holders {
        statuses = clients.map(client => client.get("/events").status())
        expect statuses == List.filled(clients.size - 1, 401) + [200]
      }
    }
  })
}

const stored_admin_token: Sql = "update account set token_hash = 'a hash' where id = 1"

test "an upgrade ends a token that was stored for the first admin" {
  test_db.run(main.main, Migrations.steps[..10], inserts: [stored_admin_token], () => {
    expect test_db.rows("select id from account where token_hash is null").size == 1
    expect admin().get("/accounts").status() == 200
  })
}
