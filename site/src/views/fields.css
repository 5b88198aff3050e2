.return { flex-wrap: nowrap; white-space: nowrap }
