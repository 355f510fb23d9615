// Saving a change whole and once, whatever fails or overlaps, and upgrading what was saved.
import sql
import tasks
import server/scenarios { TestClient, set_peer, wait }
import server/test_db
import /src/bodies { add_group, batch }
import /src/main { with_server, with_upgraded_server }
import ./helpers/crew { admin }
import ./helpers/samples { set_for_batches, set_for_poses }
import ./helpers/sending { expect_saved, preview, refusal, send }
import ./helpers/shown { current_revision, field, subjects }

with main

// These stand for an update that leaves a column out.
const forgetful_updates: Sql = """
  create function keep_x() returns trigger language plpgsql
    as 'begin new.x := old.x; return new; end';
  create trigger keep_x before update on object for each row execute function keep_x();
  create function keep_subjects() returns trigger language plpgsql
    as 'begin new.subject_ids := old.subject_ids; return new; end';
  create trigger keep_subjects before update on shot for each row execute function keep_subjects()
  """

const analyzed_set: Sql = """
  insert into film_set (name) values ('Diner');
  insert into object (set_id, id, name, kind, parent_id, x, y, z, turns)
    values (1, 0, 'stage', 'group', 0, 0, 0, 0, 0);
  analyze object
  """

fn look(client: TestClient, is_preview: Bool) -> Text {
  reply = if is_preview {
    preview(client, `{"op":"move","object":2,"to":{}}`)
  } else {
    client.get("/sets/1")
  }

  expect reply.status() == 200
  reply.body
}

// Each run has other faults. The edit deletes an object, updates two more, and changes a shot.
test "an edit is saved whole or not at all, whatever fails" {
  set_time_limit(5m)
  with_server(() => {
    ann = set_for_poses()
    _ = admin().post("/sets/1/shots", `{"name":"wide","camera":6,"subjects":[1]}`)
    reply = simulate(() => send(ann, `{"op":"dissolve","object":1}`))

    // An edit whose client was cut off goes on, and could commit between two of the reads below.
    wait(1m)
    is_saved = ann.get("/sets/1").int_at("revision") == 8
    expect is_saved or reply.end is not :status(200)
    expect field(2, "parent") == if is_saved { "0" } else { "1" }
    expect field(3, "on_stage") == `{"x":965,"y":200,"z":700,"turns":2}`
    expect ann.get("/sets/1/shots").json_at("shots.0.subjects")
      == if is_saved { "[2,4]" } else { "[1]" }
    expect ann.get("/sets/1/edits/8").status() == if is_saved { 200 } else { 404 }
  })
}

test "a batch is saved whole or not at all, whatever fails" {
  set_time_limit(5m)
  with_server(() => {
    set_for_batches()
    steps = batch([add_group, `{"op":"dissolve","object":1}`, `{"op":"aim","object":3,"target":7}`])
    reply = simulate(() => send(admin(), steps))

    // A batch whose client was cut off goes on, and could commit between two of the reads below.
    wait(1m)
    is_saved = current_revision() == 11
    expect is_saved or reply.end is not :status(200)
    expect field(3, "aim.target") == if is_saved { "7" } else { "1" }
    expect subjects(1) == if is_saved { "[2,6]" } else { "[1]" }
    expect admin().get("/sets/1/edits/11").status() == if is_saved { 200 } else { 404 }
    expect send(admin(), add_group).int_at("created") == if is_saved { 8 } else { 7 }
  })
}

test "a retry doesn't duplicate twice, even if a reply is lost" {
  with_server(() => {
    ann = set_for_poses().with_header("idempotency-key", "k")
    change = `{"op":"duplicate","object":1}`
    _ = simulate(only: [:lost_reply], () => send(ann, change))
    expect send(ann, change).int_at("created") == 7
    expect admin().get("/sets/1").int_at("objects.size") == 7 + 4
  })
}

// The edit changes the revision, the objects and a shot, which are read by separate statements.
// Each look starts a little later than the last, so the commit falls between each two of those.
test "a read or a preview sees just one revision while an edit arrives" {
  with_server(() => {
    ann = set_for_poses()
    _ = admin().post("/sets/1/shots", `{"name":"insert","camera":6,"subjects":[3]}`)
    is_preview = each(false, true)
    before = look(ann, is_preview)

    set_peer("sql", :slow(20ms))
    replies = tasks.map_index(40, at => {
      if at == 0 { return send(admin(), `{"op":"delete","object":3}`).body }
      wait(15ms * at)
      look(admin(), is_preview)
    })

    (seen, after) = (replies[1..], look(ann, is_preview))
    expect seen.all(body => body == before or body == after)
    expect after != before and seen.has(before) and seen.has(after)
  })
}

// Each request starts a little later than the last, so some arrive between each two of the steps.
test "nobody sees or changes a set between a batch's steps" {
  with_server(() => {
    set_for_batches()
    lock = `{"op":"lock","object":2,"prop":"oak table"}`
    expect_saved(lock)
    steps = batch([`{"op":"unlock","object":2}`, `{"op":"move","object":1,"to":{"x":6000}}`, lock])
    before = admin().get("/sets/1").body

    set_peer("sql", :slow(20ms))
    is_edit = each(false, true)
    replies = tasks.map_index(40, at => {
      if at == 0 { return send(admin(), steps) }
      wait(15ms * at)
      if is_edit { send(admin(), `{"op":"delete","object":1}`) } else { admin().get("/sets/1") }
    })

    expect replies[0].status() == 200 and current_revision() == 12
    if is_edit {
      for reply in replies[1..] { expect refusal(reply) == "locked" }
    } else {
      (seen, after) = (replies[1..].map(reply => reply.body), admin().get("/sets/1").body)
      expect seen.all(body => body == before or body == after)
        and seen.has(before)
        and seen.has(after)
    }
  })
}

test "an edit isn't saved unless its rows read back as they were written" {
  with_server(setup: [forgetful_updates], () => {
    ann = set_for_poses()
    _ = admin().post("/sets/1/shots", `{"name":"insert","camera":6,"subjects":[3]}`)
    _ = send(ann, `{"op":"lock","object":4,"prop":"practical"}`)
    paths = ["/sets/1", "/sets/1/shots", "/sets/1/edits"]
    before = paths.map(path => ann.get(path).body)

    // The first would move the locked lamp, and the second would leave the shot a missing subject.
    change = each(`{"op":"reparent","objects":[4],"parent":0}`, `{"op":"delete","object":3}`)
    expect send(ann, change).status() == 500
    expect paths.map(path => ann.get(path).body) == before
  })
}

// test/query_plans.py starts from a new database, which has no statistics to lose.
test "an upgrade keeps a set, and drops what Postgres had learned of its size" {
  with_upgraded_server(setup: [analyzed_set], () => {
    expect field(0, "name") == `"stage"`
    expect test_db.rows("""
      select attname from pg_stats where tablename = 'object' and attname in ('set_id', 'id')
      """)
      == [["id"]]
  })
}
