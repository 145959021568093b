# Linked Receiver System Editor

An HTTP service on Postgres that keeps a club's wide-area repeaters and their voting receiver sites.
