<style>
body { max-width: 50rem; margin: 2.5rem auto; padding: 0 1.25rem; color: #1c1b19; font: 14px/1.45 system-ui, sans-serif; }
h1, h2 { color: #10293f; font-family: Charter, Georgia, serif; }
h1 { margin: 0; font-size: 1.9rem; }
h2 { margin: 2rem 0 0.5rem; padding-bottom: 0.2rem; border-bottom: 2px solid #10293f; break-after: avoid; }
h3 { margin: 1.2rem 0 0.3rem; font-size: 1.05rem; }
p { margin: 0.3rem 0; color: #5c584f; }
.standing { display: inline-block; margin-top: 0.6rem; padding: 0.2rem 0.7rem; border: 2px solid; color: #8a5a00; font-weight: 700; }
.standing.final { color: #1b6b34; }
article, tr { break-inside: avoid; }
dl { display: grid; grid-template-columns: 11rem 1fr; gap: 0.2rem 1rem; margin: 0.4rem 0; }
dt { color: #5c584f; }
dd { margin: 0; overflow-wrap: anywhere; }
table { width: 100%; border-collapse: collapse; font-size: 0.8rem; font-variant-numeric: tabular-nums; }
th, td { padding: 0.25rem 0.4rem; border-bottom: 1px solid #ddd8cc; text-align: left; }
th:nth-child(n + 3), td:nth-child(n + 3) { text-align: right; white-space: nowrap; }
</style>
