<style>
  @page { size: A4 landscape; margin: 14mm }
  body { max-width: 80rem; margin: 2rem auto; padding: 0 1rem; color: #1c1a17; font: 12px/1.45 system-ui, sans-serif }
  h1, h2 { font-family: Palatino, "Palatino Linotype", serif; break-after: avoid }
  h1 { margin-bottom: 0; font-size: 26px }
  h2 { margin: 2em 0 .4em; font-size: 16px }
  .status { display: inline-block; padding: .4em .9em; border: 2px solid; border-radius: 4px; color: #c63d26; font-weight: 700 }
  .totals { display: grid; grid-template-columns: repeat(auto-fit, minmax(14rem, 1fr)); gap: 0 3rem }
  .totals tr:last-child { border-top: 2px solid; font-weight: 700 }
  table { width: 100%; border-collapse: collapse }
  tr { border-top: 1px solid #ddd7ca; break-inside: avoid }
  th, td { padding: .35em .5em; text-align: left; vertical-align: top }
  th { background: #f5f1e8; vertical-align: bottom }
  .yen { text-align: right; font-variant-numeric: tabular-nums }
  td.yen, .figure { white-space: nowrap }
  p, .details td { overflow-wrap: anywhere }
  .details { font-size: min(12px, 269mm / var(--ems)) }
  .details td:not(.yen) { min-width: 9em }
  @media print { body { padding: 0 } }
</style>
