# pileup
Watches a Postgres database for chains of waiting sessions, and cancels the one at the root.
