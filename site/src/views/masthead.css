.masthead { display: flex; flex-wrap: wrap; align-items: center; gap: 6px 16px }
.masthead hgroup { display: flex; flex: 1 1 320px; flex-wrap: wrap; align-items: baseline; gap: 0 16px }
.masthead h1 { font-size: 28px; font-weight: 500; letter-spacing: 0 }
.masthead p { margin: 0; color: var(--dim) }
.buttons { display: flex; flex-wrap: wrap; gap: 4px }

@media (width < 520px) { .buttons { flex: 1; justify-content: space-between; gap: 0 } .buttons button { padding-inline: 6px } }
