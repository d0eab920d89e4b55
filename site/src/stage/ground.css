.concourse { fill: #0c1120; stroke: #1d2640; stroke-width: 2; }
.track { fill: #0e1a22; }
.terrace { fill: #161d31; }
.grass { fill: #123a2c; }
.stripe { fill: #154333; }
.chalk { fill: none; stroke: #d9ffe938; stroke-width: 1.5; }
