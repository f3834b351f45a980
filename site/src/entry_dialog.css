footer { flex-wrap: wrap }
.entry-actions { --gap: 0; flex: 1 0 100% }
