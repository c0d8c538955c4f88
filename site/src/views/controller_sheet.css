.sheet.controller { display: flex; flex-wrap: wrap; align-items: center; gap: 0.6rem 1rem; padding-block: 0.8rem; }
h2 { margin-inline-end: auto; }
.memory { display: flex; align-items: center; gap: 0.3rem; }
.memory input { width: 3.2rem; font-weight: 600; text-align: center; }
.memory span { margin-inline-start: 0.2rem; }
.memory label { display: inline; margin: 0; font: inherit; }
.programs { display: flex; flex: 1 0 100%; flex-wrap: wrap; justify-content: space-between; gap: 0.6rem 1.25rem; }
.settings { display: flex; flex-wrap: wrap; gap: 0.6rem 1.25rem; }
.setting { display: flex; flex-wrap: wrap; align-items: center; gap: 0.3rem 0.6rem; }
.setting span, .memory span { font-size: 0.9rem; }
