li > div { flex: 1 1 18rem }
