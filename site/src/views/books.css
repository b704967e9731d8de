section.panel { padding-top: 0.3rem }
section :global([role="tabpanel"]) { margin: 0; padding-top: 0.7rem }
