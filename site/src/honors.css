.honors, .tick, .star { display: inline-flex }
.honors :global(svg) { width: 14px; height: 14px }
.star :global(svg) { fill: #ffd640; stroke: #b8860b }
