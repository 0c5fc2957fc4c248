<style>
  body { font: 16px/1.4 system-ui, sans-serif; color: #111; max-width: 50rem; margin: 0 auto; padding: 1rem; }
  h1, p, li, td { overflow-wrap: break-word; }
  h1 { margin: 0.5rem 0; }
  h2 { font-size: 1.1rem; margin: 1.25rem 0 0.4rem; break-after: avoid; }
  table { border-collapse: collapse; width: 100%; }
  th, td { border-bottom: 1px solid #bbb; padding: 0.2rem 0.5rem; text-align: left; }
  tr { break-inside: avoid; }
  .number { text-align: right; white-space: nowrap; font-variant-numeric: tabular-nums; }
  .time { width: 6rem; }
  .major { font-weight: bold; }
  .class { float: right; border: 3px solid; margin: 0 0 0.5rem 1rem; padding: 0.3rem 1rem; text-align: center; }
  .class b { display: block; font-size: 3rem; line-height: 1; }
  .box { clear: both; border: 2px solid; margin: 0.75rem 0; padding: 0.5rem 0.75rem; }
  .box ul { margin: 0.25rem 0; }
  .status b { font-size: 1.3rem; text-transform: uppercase; }
  .approved { color: #0b6020; }
  .bad, .turned_away { color: #a01010; }
  input, select, button { font: inherit; padding: 0.3rem; }
  fieldset { min-width: 0; margin: 0.75rem 0; }
  fieldset th, fieldset td { padding: 0.2rem; }
  td input, select { box-sizing: border-box; max-width: 100%; }
  td input { width: 100%; }
  .off-screen { position: absolute; left: -100rem; }
  @media print {
    body { font-size: 11pt; max-width: none; padding: 0; }
    .screen-only { display: none; }
  }
</style>
