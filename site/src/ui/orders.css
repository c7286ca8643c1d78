.row { flex-wrap: nowrap; gap: 4px; }
select { flex: 1; width: 0; min-width: 0; }
button { padding-inline: 7px; }
