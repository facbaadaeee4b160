<style>
  text { font: 12px "DejaVu Sans Mono", Menlo, Consolas, monospace; fill: #20262e }
  .paper { fill: #f7f4ec }
  .title { font-size: 18px; font-weight: bold }
  .name { font-weight: bold }
  .note { fill: #566070 }
  .flagged { fill: #b3161c; font-weight: bold }
  .wall { fill: #e6eaed; stroke: #7d8894; stroke-width: 5 }
  .screw { fill: #d9b659; stroke: #6d5617; stroke-width: 1 }
  .sheath { fill: #4a535e; stroke: #272d34; stroke-width: 1.5 }
  .cable text { fill: #ffffff }
  .short .sheath { fill: #b3161c; stroke: #6b0a0e }
  .body { fill: #ffffff; stroke: #566070; stroke-width: 1.5 }
  .symbol, .bulb, .source { fill: none; stroke: #3a424c; stroke-width: 1.5 }
  .bulb { fill: #ffe98a }
  .source { fill: #dcecfb }
  .stud { fill: #3a424c }
  .contact { stroke: #20262e; stroke-width: 3; stroke-linecap: round }
  .open { stroke-width: 1.2; stroke-dasharray: 3 4 }
  .connector { fill: #fbe9c8; stroke: #a8742a; stroke-width: 1.5 }
  .bar { fill: #d9b659 }
  .caption { font-size: 10px; text-anchor: middle }
  .tag rect { fill: #ffffff; stroke: #566070; stroke-width: 1 }
  .tag text { font-size: 10px; font-weight: bold; text-anchor: middle }
  .tag.missing rect { fill: #b3161c; stroke: #6b0a0e }
  .tag.missing text { fill: #ffffff }
  .wire path { fill: none }
  .halo { stroke: #e6eaed; stroke-width: 10 }
  .missing .halo { stroke: #ff9d9d; stroke-width: 12 }
  .edge { stroke: #20262e; stroke-width: 5.5 }
  .insulation, .stripe { stroke-width: 4 }
  .stripe { stroke-dasharray: 7 7 }
  .gaps { stroke: #ff9d9d; stroke-width: 7; stroke-dasharray: 5 11 }
</style>
