.cards { display: grid; grid-template-columns: repeat(auto-fill, minmax(min(26rem, 100%), 1fr)); gap: 1rem }

/* A card's one link covers all of it. */
.card { position: relative; --gap: 0.6rem }
h3 { font-size: 1.1rem }
.card:hover { border-color: var(--primary) }
.card a { color: inherit; text-decoration: none }
.card a::after { content: ""; position: absolute; inset: 0 }
