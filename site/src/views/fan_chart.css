figure {
  display: grid;
  grid-template: auto minmax(10.5rem, 1fr) / 1fr 4.5rem;
  gap: 0.7rem 0;
  min-width: 0;
  margin: 0;
  padding-bottom: 1.2rem;
}

figcaption {
  grid-column: 1 / -1;
  display: flex;
  flex-wrap: wrap;
  align-items: center;
  gap: 0.2rem 0.7rem;
  margin: 0;
  font-size: 0.8rem;
  color: var(--muted-foreground);
}

strong { color: var(--foreground); font-size: 0.9rem }
select { width: auto; min-height: 0; height: 1.8rem; margin-inline-start: auto; padding-block: 0; font-size: 0.8rem }

.key::before { content: ""; display: inline-block; width: 0.8rem; margin-inline-end: 0.25rem; vertical-align: middle }
.key.so-far::before { border-top: 3px solid var(--foreground) }
.key.middle::before { border-top: 3px solid var(--good) }
.key.left-alone::before { border-top: 2px dashed var(--bad) }
.key.band::before { height: 0.6rem; background: color-mix(in srgb, var(--good) 22%, transparent) }

.plot { position: relative; margin-inline-start: 1.4rem }
.endings { position: relative; border-inline-start: 2px solid var(--bad) }
svg { position: absolute; inset: 0; width: 100%; height: 100%; overflow: visible }

polyline { fill: none; vector-effect: non-scaling-stroke; stroke-linejoin: round; stroke-linecap: round }
polyline.so-far { stroke: var(--foreground); stroke-width: 2.5 }
polyline.middle { stroke: var(--good); stroke-width: 2.5 }
polyline.left-alone { stroke: var(--bad); stroke-width: 2; stroke-dasharray: 4 5 }
polyline.future { stroke: var(--good); stroke-width: 1; opacity: 0.16 }
polygon { fill: var(--good); opacity: 0.15 }
rect { fill: var(--bad); opacity: 0.7 }
rect.all-filed { fill: var(--good); opacity: 1 }

.rule { position: absolute; inset-inline: 0; border-top: 1px solid var(--border) }
.rule.due { border-top: 1px dashed var(--muted-foreground); transition: bottom 300ms }
.rule span, .rule b, .date { position: absolute; font-size: 0.72rem; color: var(--muted-foreground); white-space: nowrap }
.rule span { right: calc(100% + 0.35rem); top: -0.65rem }
.rule b { top: 0.1rem; font-weight: 600 }
.date { top: calc(100% + 0.25rem) }
.endings .date { left: 0; color: var(--bad); font-weight: 600 }

@media (max-width: 40rem) {
  figure { grid-template-columns: 1fr 3.2rem }
  .date { font-size: 0.62rem }
}
