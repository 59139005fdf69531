.pond-cards {
  display: grid;
  grid-template-columns: repeat(auto-fill, minmax(min(100%, 22rem), 1fr));
  gap: 1rem;
}

.pond-card { position: relative; display: flex; flex-direction: column }
.pond-card:hover { border-color: var(--ring) }
.pond-card :global(.locked) { flex: 1 }

h2 { font: 600 1.35rem/1.3 var(--font-heading) }
h2 a { color: inherit; text-decoration: none }

/* The whole card is the link. */
h2 a::after { content: ""; position: absolute; inset: 0; z-index: 1 }
