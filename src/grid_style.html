<style>
  @page { size: landscape; margin: 12mm; }
  body { font: 9pt/1.25 system-ui, sans-serif; color: #000; background: #fff; margin: 0; }
  section + section { break-before: page; }
  header { display: flex; justify-content: space-between; align-items: baseline; gap: 2em; }
  h1 { font-size: 18pt; margin: 0 0 2mm; }
  header p { font-size: 11pt; margin: 0; }
  table { width: 100%; border-collapse: collapse; table-layout: fixed; }
  tr { break-inside: avoid; }
  th { padding: 1mm; }
  td { border: 1px solid #777; height: 20mm; padding: 1mm; vertical-align: top; overflow-wrap: anywhere; }
  td.outside { background: #eee; color: #777; }
  td p { margin: 1mm 0 0; }
  small { display: block; }
  ul { list-style: none; margin: 2mm 0 0; padding: 0; font-size: 8pt; }
  @media screen { section { max-width: 270mm; margin: 10mm auto; padding: 0 4mm; } }
</style>
