.month summary small { margin-inline-start: .6rem; font-weight: normal }
.day { align-items: center; min-height: 3.5rem; padding-block: .35rem }
.day strong { flex: 0 0 6.5rem }
.day button { flex: none; min-width: 5.75rem; min-height: 2.75rem }
.stage { flex: 1 }
.is-off strong { color: var(--muted-foreground); text-decoration: line-through }
