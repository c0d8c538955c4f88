.bands :global(:is(td, th)) { padding: 0.25rem 0.4rem; }
input { width: 100%; min-width: 3.5rem; font-variant-numeric: tabular-nums; text-align: end; }
.limit { display: flex; flex-wrap: wrap; align-items: center; gap: 0.3rem 0.5rem; }
.limit label { margin: 0; }
.limit input { width: 5rem; }
.limit span { margin-inline-end: 0.4rem; }
