// The origin of these drawings is the middle of the vessel's base.
import ../rules/bench { Bench }
import ../rules/color { pinkness }
import ./shapes { flask_outline }

pub view Flask(bench: Bench) {
  liquid = bench.glass.at(:flask)

  // Small volumes are drawn deeper than they would be, so that their color is easy to judge.
  depth = 2.1 * F64(liquid.drops).sqrt()

  <path class="glass-back" d={flask_outline}/>
  <g clip-path="url(#inside-flask)">
    <g class="contents" style.translate="0 {-depth}px">
      <rect x="-100" width="200" height="200" fill="#dceff8"/>
      <rect class="tint" x="-100" width="200" height="200" opacity={F64(pinkness(liquid)) / 100.0}/>
      <path class="surface" d="M-100 0 h200"/>
    </g>
  </g>
  <path class="glint" d="M-20 -98 L-62 -24"/>
  <path class="glass-edge" d={flask_outline}/>
}

pub view WasteBeaker(drops: Int) {
  outline = "M-50 -112 q8 4 8 12 V-8 q0 8 8 8 h68 q8 0 8 -8 V-112"
  depth = min(2.0 * F64(drops).sqrt(), 100.0)

  <path class="glass-back" d={outline}/>
  <rect class="liquid" x="-41" y={-depth} width="82" height={depth} rx="5"/>
  <path class="glass-edge" d={outline}/>
  <rect x="-28" y="-88" width="56" height="22" rx="2" fill="#f6ecc9"/>
  <text y="-72">"waste"</text>
}
