.desks { display: grid; grid-template-columns: 1fr 1fr; gap: 0.4rem; margin-block: 0.1rem 0.2rem }
.desk { padding: 0.35rem 0.55rem; border-radius: 7px; background: var(--paper); font-size: 0.78rem }
.desk small { color: var(--muted-foreground) }
.behind b { color: var(--bad) }

.booked { color: var(--primary-text); font-weight: 600 }
.booking { display: flex; flex-wrap: wrap; align-items: center; gap: 0.3rem; margin-top: 0.3rem; outline: none }
select { width: auto; min-height: 0; height: 1.8rem; padding-block: 0; font-size: 0.8rem }
