service,from,to
api,2026-12-01T09:04:00Z,2026-12-01T09:15:00Z
*,2026-12-01T09:28:00Z,2026-12-01T10:00:00Z
