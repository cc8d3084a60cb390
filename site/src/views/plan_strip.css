.strip { position: relative; height: 56px; }
.profile { fill: color-mix(in srgb, var(--foreground) 12%, var(--card)); }
.block { fill: var(--tone); }
.block.absent { fill: var(--card); stroke: var(--tone); stroke-width: 1.5; stroke-dasharray: 4 3; }

.ribbons { display: block; width: 100%; height: 52px; }
.ribbons path { fill: var(--tone); opacity: 0.2; }
