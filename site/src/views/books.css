section.panel { padding-top: 0.3rem; --background: var(--card) }
section :global([role="tabpanel"]) { margin: 0; padding-top: 0.7rem }
