.bands :global(:is(td, th)) { padding: 0.25rem 0.4rem; }
input { width: 100%; min-width: 3.5rem; font-variant-numeric: tabular-nums; text-align: end; }
