// The tables, which every statement in the program is checked against.
import server/db
import server/idempotency_sql

pub type Migrations {}

// At startup the server runs any of these that it hasn't run before. To change a table, add a step
// at the end, and never edit one that has run.
pub Migrations is db.Schema {
  steps = [
    // Another app has another id, so neither starts on the other's database. Only change it if you
    // copy this project to begin a new app.
    db.app_id("f7f3e78f571d1492"),
    idempotency_sql.create_table,
    db.step(
      "create_account",
      """
        create table account (
          id bigserial primary key,
          name text not null,
          role text not null,
          token_hash bytea unique);
        insert into account (name, role) values ('admin', 'admin')
        """,
    ),
    db.step(
      "create_film_set",
      "create table film_set (id bigserial primary key, name text not null)",
    ),
    db.step(
      "create_object",
      """
        alter table film_set add next_object_id bigint not null default 1;
        create table object (
          set_id bigint not null references film_set,
          id bigint not null,
          name text not null,
          kind text not null,
          parent_id bigint not null,
          x bigint not null,
          y bigint not null,
          z bigint not null,
          turns bigint not null check (turns between 0 and 3),
          primary key (set_id, id),
          foreign key (set_id, parent_id) references object deferrable initially deferred);
        create index object_by_parent on object (set_id, parent_id)
        """,
    ),
    db.step("add_prop", "alter table object add prop text"),
    db.step(
      "add_aim",
      """
        alter table object
          add target_id bigint,
          add aim_x bigint not null default 0,
          add aim_y bigint not null default 0,
          add aim_z bigint not null default 0,
          add foreign key (set_id, target_id) references object deferrable initially deferred;
        create index object_by_target on object (set_id, target_id)
        """,
    ),
    db.step(
      "create_shot",
      """
        alter table film_set add next_shot_id bigint not null default 1;
        create table shot (
          set_id bigint not null references film_set,
          id bigint not null,
          name text not null,
          camera_id bigint,
          subject_ids bigint[] not null,
          primary key (set_id, id),
          foreign key (set_id, camera_id) references object deferrable initially deferred);
        create index shot_by_camera on shot (set_id, camera_id)
        """,
    ),
    db.step("add_revision", "alter table film_set add revision bigint not null default 0"),
    db.step(
      "create_history",
      """
        create table history (
          set_id bigint not null references film_set,
          revision bigint not null,
          author_id bigint not null references account,
          made_at timestamptz not null default now(),
          shot_ids bigint[] not null,
          request text not null,
          report text not null,
          primary key (set_id, revision))
        """,
    ),

    // A foreign key is checked once for each row, so that mustn't scan the set. If Postgres takes a
    // set to have one row, every index that begins with set_id looks as good as the right one. It
    // does that for any set that's newer than its statistics, so it keeps none on that column.
    // Restating the type drops those that it has, and rewrites nothing.
    db.step(
      "forget_set_sizes",
      "alter table object alter set_id set statistics 0, alter set_id type bigint",
    ).ignorable(),

    // It may still take the whole table to be tiny. So each of these has a condition, which keeps
    // it from being used except to look up its own column.
    db.step(
      "index_children",
      """
        create index concurrently if not exists object_children on object (set_id, parent_id)
        where parent_id is not null
        """,
    ),
    db.step(
      "index_aims",
      """
        create index concurrently if not exists object_aims on object (set_id, target_id)
        where target_id is not null
        """,
    ),
    db.step("drop_by_parent", "drop index concurrently if exists object_by_parent").ignorable(),
    db.step("drop_by_target", "drop index concurrently if exists object_by_target").ignorable(),

    // The first admin's token is ADMIN_TOKEN, and a stored one would outlast a change to that.
    db.step(
      "end_stored_admin_token",
      """
        update account set token_hash = null where id = 1;
        alter table account add constraint admin_has_no_stored_token
          check (id <> 1 or token_hash is null)
        """,
    ).ignorable(),
  ]
}
