# Neighborhood group buys

An HTTP service on Postgres that merges undersubscribed buying groups and replaces departing hosts,
without worsening any member's price or pickup terms. It's being built from SPEC.md.
