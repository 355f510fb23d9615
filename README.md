# Virtual set

An HTTP service, on Postgres, that keeps a film crew's virtual sets. SPEC.md says what it's for.
