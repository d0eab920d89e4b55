.hub { fill: #09121a; fill-opacity: 0.92; }

text { font: 700 16px var(--font-heading); text-anchor: middle; dominant-baseline: central; }
text.yours { fill: var(--night); font-size: 36px; font-weight: 800; }
