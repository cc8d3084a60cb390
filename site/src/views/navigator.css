.overview { position: relative; height: 26px; cursor: ew-resize; touch-action: pan-y; }
.outline { fill: color-mix(in srgb, var(--foreground) 18%, var(--card)); }
.window { fill: color-mix(in srgb, var(--foreground) 12%, transparent); stroke: var(--foreground); }

/* The thumbs' inner edges point at the values, so the slider is a thumb wider on each side. */
.navigator > :global([role="group"]) { margin-inline: -16px; }
.navigator { --ring: var(--muted-foreground); --primary: var(--muted-foreground); }
