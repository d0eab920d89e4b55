section.result { border-color: var(--amber); box-shadow: 0 0 2rem color-mix(in srgb, var(--amber) 18.8%, transparent); }
section.result h2 { color: var(--pale-amber); font-size: 1.15rem; }
p { margin: 0; }
