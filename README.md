# Banquet guarantees and extras

An HTTP service on Postgres that settles a family's celebration at a banquet hall.
