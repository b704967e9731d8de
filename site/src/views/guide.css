.welcome { grid-column: 1 / -1; padding-top: 0.6rem; border-top: 1px solid var(--border); font-size: 0.85rem }
.welcome button { font: inherit }

.guide { width: min(48rem, 100% - 1.5rem); max-width: none }
h2 { font-size: 1.6rem; outline: none }
h3 { margin-bottom: 0.2rem; font-size: 1.05rem }
.topics { display: grid; grid-template-columns: repeat(auto-fit, minmax(min(17rem, 100%), 1fr)); gap: 1rem 1.75rem }
footer { display: flex; align-items: center; justify-content: space-between; gap: 1rem }
