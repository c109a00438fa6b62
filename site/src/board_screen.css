.countdown { background: var(--ribbon); color: var(--ribbon-ink) }
.repeat { color: inherit; text-decoration: none }
.repeat > div { flex: 1 }
.outcome { flex: 1 1 12rem }
.outcome p { font-size: .92rem }
.mark, .outcome :global(.avatar) { display: grid; flex: none; place-items: center; width: 2.2rem; height: 2.2rem; margin-inline: .35rem; border-radius: 50% }
.mark { background: var(--muted); color: var(--muted-foreground) }
.searching { position: relative; color: var(--primary-text) }

@media (prefers-reduced-motion: no-preference) {
  .searching::after { content: ""; position: absolute; inset: 0; border: 2px solid var(--ribbon); border-radius: 50%; animation: ripple 2.4s ease-out infinite }
}

@keyframes ripple {
  to { transform: scale(1.5); opacity: 0 }
}
