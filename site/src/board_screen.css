.countdown { background: var(--ribbon); color: var(--ribbon-ink) }
.outcome { flex: 1 1 12rem }
.outcome p { font-size: .92rem }
.mark, .outcome :global(.avatar) { display: grid; flex: none; place-items: center; width: 2.2rem; height: 2.2rem; margin-inline: .35rem; border-radius: 50% }
.mark { background: var(--muted); color: var(--muted-foreground) }
.searching { color: var(--primary-text) }

@media (prefers-reduced-motion: no-preference) {
  .searching { animation: ripple 2.4s ease-out infinite }
}

@keyframes ripple {
  from { box-shadow: 0 0 0 0 var(--ribbon) }
  to { box-shadow: 0 0 0 .6rem transparent }
}
