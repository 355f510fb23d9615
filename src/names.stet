// What the crew may call a person, a set or anything in one. Postgres can't store a NUL.
pub type Name = Text where 1 <= it.char_count() <= 200 and not it.has(0)
