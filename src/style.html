<style>
  text { font: 12px 'DejaVu Sans', Verdana, sans-serif; fill: #33261c }
  .paper { fill: #fcf8ef }
  .title { font: 26px Georgia, 'DejaVu Serif', serif }
  .session { font-size: 13px; font-weight: bold }
  .quiet { fill: #75665a }
  .rejected { fill: #b3261e }
  .hertz { font-size: 11px; text-anchor: middle }
  .unit { font-size: 11px; text-anchor: end; fill: #75665a }
  .note { font-size: 9.5px; text-anchor: middle }
  .on-black { fill: #fcf8ef }
  .white-key { fill: #fffefb; stroke: #cbbda8; stroke-width: 0.6 }
  .black-key { fill: #5c4d40 }
  .tuning-key { fill: #f0cf7e; stroke: #cbbda8; stroke-width: 0.6 }
  .grid { stroke: #e9dfcd }
  .tuning { stroke: #d9ae4a; stroke-dasharray: 2 4 }
  .floor { stroke: #bfae95 }
  .wood { fill: #e6c690; fill-opacity: 0.5 }
  .spectrum { fill: none; stroke: #8a5f2e; stroke-width: 1.1; stroke-linejoin: round }
  .track, .lost { stroke: currentColor; stroke-width: 2 }
  .stub { stroke: currentColor; stroke-width: 1.5; stroke-dasharray: 2 2.5 }
  .peak { fill: currentColor; stroke: #fcf8ef }
  .first, .badge { fill: #fcf8ef; stroke: currentColor; stroke-width: 1.6 }
  .doubt { font-size: 11px; font-weight: bold; text-anchor: middle; fill: currentColor }
  .label { stroke: #fcf8ef; stroke-width: 3; stroke-linejoin: round; paint-order: stroke }
  .end { text-anchor: end }
  .middle { text-anchor: middle }
  .reading { font-size: 11px; font-weight: bold; fill: currentColor }
  .pitch { font-size: 10px; fill: #5c4d40 }
  .hue0 { color: #1f6fb2 }
  .hue1 { color: #c2451e }
  .hue2 { color: #1c7c54 }
  .hue3 { color: #8c2f8f }
  .hue4 { color: #a06a00 }
  .hue5 { color: #0f8290 }
  .hue6 { color: #5a4fcf }
  .hue7 { color: #c0266b }
  .hue8 { color: #5d7a12 }
</style>
