.welcome { display: grid; gap: 2rem 5rem; align-content: center; max-width: 66rem; min-height: 100dvh; margin-inline: auto; padding: 2rem 1.25rem }
h1 { font-size: clamp(2rem, 5vw, 3.1rem); line-height: 1.1 }
.pitch > p { font-size: 1.15rem }
ol { margin: 0; padding: 0; list-style: none }
li { display: flex; gap: 1rem; align-items: center }

@media (min-width: 56rem) {
  .welcome { grid-template-columns: 1fr 24rem }
  .entry { grid-area: 1 / 2 / 3; align-self: center }
}
