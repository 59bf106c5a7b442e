# Subdividing water connections

A water authority's property register, as an HTTP service on Postgres. SPEC.md describes it.
