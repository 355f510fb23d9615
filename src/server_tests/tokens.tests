// Handing out tokens, and replacing them while their holders are at work.
import codec
import sql
import tasks
import server/scenarios { TestClient, anonymous, checkpoint, served_routes, wait }
import server/test_db
import /src/access { Role }
import /src/bodies { add_group, batch }
import /src/main { admin_token, with_server, with_upgraded_server }
import ./helpers/crew { admin, hire, with_token }
import ./helpers/races { Race, race, slow_down_database }
import ./helpers/routes { call_route }
import ./helpers/samples { set_for_lights }
import ./helpers/sending { refusal, send }
import ./helpers/shown { current_revision }

with main

const stored_tokens: Sql = """
  update account set token_hash = 'first';
  insert into account (name, role, token_hash) values ('ann', 'admin', 'second')
  """

type Accounts = List<Account> where 1 <= it.size <= 6
type Account = Int where 1 <= it <= 4

// Replaces account 2's token, and returns a client who has the new one.
fn shut_out() -> TestClient {
  with_token("new", admin().post("/accounts/2/token", "").text_at("token"))
}

test "only admins hand out tokens, and a new token ends the last one" {
  with_server(() => {
    (ann, sue) = (hire("ann", :artist), hire("sue", :supervisor))
    expect ann.get("/sets").status() == 200 and anonymous().get("/sets").status() == 401
    expect ann.post("/accounts/2/token", "").status() == 403
    expect sue.post("/accounts/2/token", "").status() == 403
    for client in [ann, sue] {
      expect client.post("/accounts", `{"name":"me","role":"admin"}`).status() == 403
    }

    expect anonymous().post("/accounts", `{"name":"me","role":"admin"}`).status() == 401
    expect anonymous().post("/accounts/2/token", "").status() == 401
    expect admin().post("/accounts/2/token", "").status() == 201
    expect ann.get("/sets").status() == 401
  })
}

test "a route can't replace ADMIN_TOKEN, and doesn't seem to" {
  with_server(() => {
    expect refusal(admin().post("/accounts/1/token", "")) == "token_is_a_setting"
    expect admin().get("/sets").status() == 200
  })
}

test "an upgrade ends a token that was stored for the first admin, and no other" {
  with_upgraded_server(setup: [stored_tokens], () => {
    expect admin().get("/sets").status() == 200
    expect test_db.rows("select name from account where token_hash is not null") == [["ann"]]
  })
}

test "an account only ever has one token, which is the last that it was given" (asked: Accounts) {
  with_server(() => {
    // Each account's tokens, oldest first. Account 1 is the first admin.
    var given: List<List<TestClient>> = [[admin()]]
    for role in Role.all { given.push([hire(role.name, role)]) }

    for id in asked {
      reply = admin().post("/accounts/{id}/token", "")
      if reply.status() == 201 {
        given[id - 1].push(with_token("new", reply.text_at("token")))
      }

      for clients in given {
        for at, client in clients {
          expect client.get("/sets").status() == if at == clients.size - 1 { 200 } else { 401 }
        }
      }
    }
  })
}

test "a token is shown once, and is never stored or logged" {
  with_server(() => {
    _ = admin().post("/accounts", `{"name":"ann","role":"artist"}`)
    since = checkpoint()
    asker = admin().with_header("idempotency-key", "k")
    token = asker.post("/accounts/2/token", "").text_at("token")
    expect with_token("ann", token).post("/sets", `{"name":"Diner"}`).status() == 201

    stored = test_db.read_rows().map(row => row.value).join("\n")
    expect stored.contains("Diner")
    for secret in [token[..], admin_token] {
      expect not stored.contains(secret) and not stored.contains(codec.hex(secret))
      expect not since.was_logged(secret)
    }

    expect not asker.post("/accounts/2/token", "").contains(token)
  })
}

test "a write whose body was held back while its token was replaced gets 401" {
  with_server(() => {
    set_for_lights()
    writes: List<(Str, Str, Str)> = [
      ("POST", "/accounts/2/token", "\{}"),
      ("POST", "/accounts", `{"name":"me","role":"admin"}`),
      ("POST", "/sets", `{"name":"Street"}`),
      ("POST", "/sets/1/edits", `{"op":"delete","object":5}`),
      ("POST", "/sets/1/edits", `{"op":"delete","object":99}`),
      ("POST", "/sets/1/shots", `{"name":"wide","camera":4}`),
      ("PUT", "/sets/1/shots/1", `{"name":"wide","camera":4,"subjects":[]}`),
      ("DELETE", "/sets/1/shots/1", "\{}"),
    ]

    // The library signs a caller in again by itself after 3 s, but doesn't answer 401.
    held_for = each(1s, 20s)
    var ann = hire("ann", :admin)
    for (method, path, body) in writes {
      (reply, (successor, rows)) = tasks.all(
        () => ann.with_slow_body(held_for).call(method, path, body),
        () => {
          wait(100ms)
          (shut_out(), test_db.read_rows())
        },
      )

      expect reply.status() == 401 and reply.body == ann.get("/sets").body
      expect test_db.read_rows() == rows and successor.get("/sets").status() == 200
      ann = successor
    }

    own = ann.with_slow_body(held_for).post("/accounts/2/token", "\{}")
    expect with_token("ann", own.text_at("token")).get("/sets").status() == 200
    expect ann.get("/sets").status() == 401
  })
}

test "a delete that's waiting for its set doesn't hold up its token's replacement, and gets 401" {
  with_server(() => {
    set_for_lights()
    ann = hire("ann", :artist)

    // The batch takes seconds. Its last step may leave the delete nothing to do.
    last = each(add_group, `{"op":"delete","object":5}`)
    slow_down_database()
    (saved, deleted, revision_then) = tasks.all(
      () => send(admin(), batch(List.filled(99, add_group) + [last])),
      () => {
        wait(300ms)
        send(ann, `{"op":"delete","object":5}`)
      },
      () => {
        wait(600ms)
        _ = shut_out()
        current_revision()
      },
    )

    expect revision_then == 9 and saved.status() == 200
    expect deleted.status() == 401 and current_revision() == 10
  })
}

// This finds each route by itself, including any that's added later. Each run replaces the token a
// little later than the last, so that the answer falls between each two of a write's statements.
test "no route saves anything under a token once its replacement has been answered" {
  set_time_limit(5m)
  with_server(() => {
    set_for_lights()
    ann = hire("ann", :admin)
    (method, pattern) = each(served_routes().filter(route => route.0 is not "GET" | "HEAD"))
    head_start = 20ms * each(-3..14)
    slow_down_database()
    (reply, (successor, rows)) = tasks.all(
      () => {
        wait(max(0ms - head_start, 0ms))
        call_route(ann, method, pattern, "")
      },
      () => {
        wait(max(head_start, 0ms))
        (shut_out(), test_db.read_rows())
      },
    )

    expect successor.get("/sets").status() == 200 and test_db.read_rows() == rows
    expect reply.status() is 200 | 201 | 204 | 401

    // The runs go from a write that's too late to one that's in time.
    if head_start == -60ms { expect reply.status() == 401 }
    if head_start == 260ms { expect reply.status() != 401 }
  })
}

test "of two admins who replace each other's tokens at once, one is too late" {
  with_server(() => {
    (ann, bo) = (hire("ann", :admin), hire("bo", :admin))
    slow_down_database()
    Race { first: by_ann, second: by_bo, .. } = race(
      lag: each(0ms, 10ms, 30ms),
      () => ann.post("/accounts/3/token", ""),
      () => bo.post("/accounts/2/token", ""),
    )

    expect [by_ann.status(), by_bo.status()].sorted() == [201, 401]
    for (client, reply) in [(ann, by_ann), (bo, by_bo)] {
      expect client.get("/sets").status() == if reply.status() == 201 { 200 } else { 401 }
    }
  })
}
