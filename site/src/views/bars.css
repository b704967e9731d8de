ul { display: grid; grid-template-columns: auto 1fr 2.5rem; gap: 0.2rem 0.6rem; margin: 0; padding: 0; font-size: 0.82rem }
li { display: grid; grid-column: 1 / -1; grid-template-columns: subgrid; align-items: center; margin: 0 }
.track { height: 0.45rem; border-radius: 1rem; background: var(--secondary); overflow: hidden }
i { display: block; height: 100%; background: var(--bar, var(--muted-foreground)); transition: width 400ms }
b { text-align: end; font-weight: 600; font-variant-numeric: tabular-nums }

@media (forced-colors: active) {
  .track { outline: 1px solid }
}
