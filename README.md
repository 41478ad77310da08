# Log Loads by Sample

An HTTP service on Postgres that turns truck weights into timber volume, yard stock and haulers' pay.
