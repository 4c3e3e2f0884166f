// The parts of the map that never move, drawn as a hand-colored plate from an old book.
import ../town { Corner, Street, bridges, height, square_radii, squares, streets, width }
import ./landmarks { Building, landmarks }
import ./scenery { Ornament, cartouche, compass, ornaments, river_path }

const street_paths = streets.map(street_path).join("")

fn street_path(street: Street) -> Text {
  "M{street.from.point().pair()}Q{street.control().pair()} {street.to.point().pair()}"
}

pub view Plate() {
  <svg class="plate" viewBox="0 0 {width} {height}" aria-hidden="true">
    <rect class="land" width={width} height={height}/>
    <path class="country" d="{river_path(0.0)}H-10V-10z"/>
    <River/>
    <Streets/>
    for i, ornament in ornaments key i { <Sketch ornament={ornament}/> }
    for i, landmark in landmarks key i { <Building landmark={landmark}/> }
    <Lettering/>
  </svg>
}

view River() {
  <path class="bank" d={river_path(0.0)}/>
  <path class="water" d={river_path(0.0)}/>
  for i in 0..5 {
    <path class="ripple" d={river_path(F64(i - 2) * 9.0)} stroke-dashoffset={i * 37}/>
  }
}

// All the edges are drawn before any paving, so that streets run into each other without a seam.
view Streets() {
  <path class="curb" d={street_paths}/>
  for square in squares {
    <ellipse
      class="square-edge"
      cx={square.x}
      cy={square.y}
      rx={square_radii.x + 1.0}
      ry={square_radii.y + 1.0}
    />
  }
  for i, bridge in bridges key i {
    span = "M{bridge.point(0.27).pair()}L{bridge.point(0.7).pair()}"
    <path class="parapet" d={span}/>
    <path class="coping" d={span}/>
  }
  <path class="paving" d={street_paths}/>
  for square in squares {
    <ellipse class="square" cx={square.x} cy={square.y} rx={square_radii.x} ry={square_radii.y}/>
  }
}

view Sketch(ornament: Ornament) {
  <g class="sketch tint-{ornament.tint}" transform="translate({ornament.base.pair()})">
    match ornament.kind {
      :cottage => {
        <path class="walls" d="M-10 0v-9h20v9z"/>
        <path class="roof" d="M-12-9l4-8h16l4 8z"/>
        <path class="lines" d="M-4 0v-5M4-6v2M5-17v-3"/>
      }
      :townhouse => {
        <path class="walls" d="M-10 0v-14l6-8 6 8h8V0z"/>
        <path class="roof" d="M-4-22h9l6 8H2z"/>
        <path class="lines" d="M2-14V0M-4 0v-5M-6-12v2M-2-12v2M6-9v3"/>
      }
      :tree => {
        <path class="lines" d="M0 0v-8M-4 0h9"/>
        <path class="leaves" d="M-4-6a5 5 0 0 1-3-9a7 7 0 0 1 14 0a5 5 0 0 1-3 9z"/>
      }
      :tuft => <path class="tuft" d="M-3-6l-1-3M0-6v-4M3-6l1-3"/>
    }
  </g>
}

view Lettering() {
  <g class="cartouche" transform="translate({cartouche.pair()})">
    <path d="M-88-28H88q0 8 8 8v40q-8 0-8 8H-88q0-8-8-8v-40q8 0 8-8z"/>
    <text class="town-name" y="-2">"Nether Tarrying"</text>
    <text y="16">"on the 3rd of June, 1687"</text>
  </g>
  <g class="compass" transform="translate({compass.pair()})">
    <circle r="17"/>
    <path d="M0-26l5 21 21 5-21 5-5 21-5-21-21-5 21-5z"/>
    <path class="shaded" d="M0 0v-26l5 21zM0 0h26l-21 5zM0 0v26l-5-21zM0 0h-26l21-5z"/>
  </g>
  <text class="river-name" transform="translate(372 196) rotate(86)">"River Dawdle"</text>
  for corner in Corner.all {
    if corner.title is some(title) {
      <text class="place-name" x={corner.x} y={corner.y + 49.0}>{title}</text>
    }
  }
}
