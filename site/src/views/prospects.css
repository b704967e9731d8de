section { --bar: var(--bad) }
h3 { margin: 0.8rem 0 0.35rem; font: 600 0.8rem var(--font-sans); color: var(--muted-foreground) }
.odds { display: flex; align-items: center; gap: 0.8rem }
.odds b { font: 700 2.6rem/1 var(--font-heading); color: var(--tone) }
.days { display: flex; gap: 2px; height: 3.2rem; border-bottom: 1px solid var(--input) }
.days i { flex: 1; background: linear-gradient(var(--good), var(--good)) bottom / 100% var(--height) no-repeat }
.days i:hover, .days i:focus-visible { background-color: var(--secondary) }
.ends { display: flex; justify-content: space-between; font-size: 0.72rem; color: var(--muted-foreground) }

@media (forced-colors: active) {
  .days { border-color: currentColor }
}
