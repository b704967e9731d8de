.file { width: min(29rem, 100%) }
.pages { display: grid; gap: 0.9rem }
header { display: flex; align-items: start; justify-content: space-between; gap: 0.5rem }
.name { display: flex; flex-wrap: wrap; align-items: center; gap: 0 0.6rem }
h2 { font-size: 1.6rem }
h3 { margin-bottom: 0.4rem; font-size: 1.05rem }
section { padding-top: 0.8rem; border-top: 1px solid var(--border) }
.about, .guess { font-size: 0.85rem; color: var(--muted-foreground) }
.about b { color: var(--foreground) }
.guess { margin-bottom: 0.4rem }
.choices { display: flex; align-items: center; gap: 0.4rem }
.tiles { display: grid; grid-template-columns: repeat(auto-fill, minmax(8.3rem, 1fr)); gap: 0.35rem }

dl { display: grid; grid-template-columns: auto 1fr; gap: 0.15rem 1rem; margin: 0; font-size: 0.85rem }
dt, dd { margin: 0; font-weight: 400 }
dt { color: var(--foreground) }
dd { text-align: end; color: var(--muted-foreground) }
.missing { color: var(--bad); font-weight: 600 }
.work { margin-top: 0.4rem }
