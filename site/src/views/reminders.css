.automatic { padding-top: 0.5rem; border-top: 1px solid var(--border); font-size: 0.82rem; font-weight: 400 }
