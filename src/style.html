<style>
  text { font: 12px 'DejaVu Sans', Verdana, sans-serif; fill: #33261c }
  .paper { fill: #fcf8ef }
  .title { font: 26px Georgia, 'DejaVu Serif', serif }
  .session { font-size: 13px; font-weight: bold }
  .quiet { fill: #75665a }
  .rejected { fill: #b3261e }
  .hertz { font-size: 11px; text-anchor: middle }
  .unit { font-size: 11px; text-anchor: end; fill: #75665a }
  .note { font-size: 9.5px; text-anchor: middle }
  .on-black { fill: #fcf8ef }
  .white-key { fill: #fffefb; stroke: #cbbda8; stroke-width: 0.6 }
  .black-key { fill: #5c4d40 }
  .tuning-key { fill: #f0cf7e; stroke: #cbbda8; stroke-width: 0.6 }
  .grid { stroke: #e9dfcd }
  .tuning { stroke: #d9ae4a; stroke-dasharray: 2 4 }
  .floor { stroke: #bfae95 }
  .wood { fill: #e6c690; fill-opacity: 0.5 }
  .spectrum { fill: none; stroke: #8a5f2e; stroke-width: 1.1; stroke-linejoin: round }
</style>
