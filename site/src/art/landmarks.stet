// The building at each square, drawn from the middle of its base.
import ../point { Point, at }
import ../town { Corner }

// `dx` and `dy` go from the square to the building. The rest are SVG paths, painted in this order.
pub data Landmark {
  square: Corner,
  dx: F64,
  dy: F64,
  walls: Text,
  roofs: Text,
  darks: Text,
  lines: Text,
}

pub fn Landmark.base(self) -> Point { @square.point() + at(@dx, @dy) }

pub const landmarks: List<Landmark> = [
  Landmark {
    square: :gate,
    dx: -4.0,
    dy: -19.0,
    walls: "M-14 0v-32h5v4h6v-4h6v4h6v-4h5V0zM-30 0v-40h16V0zM14 0v-40h16V0z",
    roofs: "M-33-40l11-17 11 17zM11-40l11-17 11 17z",
    darks: "M-8 0v-13a8 8 0 0 1 16 0V0zM-23-30h3v8h-3zM21-30h3v8h-3z",
    lines: "M-22-57v-7l7 2-7 3M22-57v-7l7 2-7 3",
  },
  Landmark {
    square: :palace,
    dx: -4.0,
    dy: -19.0,
    walls: "M-40 0v-27h80V0zM-13 0v-38l13-11 13 11V0z",
    roofs: "M-44-27l8-13h23v13zM44-27l-8-13h-23v13z",
    darks: "M-5 0v-12a5 5 0 0 1 10 0V0zM-34-20h5v10h-5zM-23-20h5v10h-5zM18-20h5v10h-5zM29-20h5v10h-5zM-3-34h6v9h-6z",
    lines: "M0-49v-12M-4-57h8M-30-40v-6h4v6M26-40v-6h4v6",
  },
  Landmark {
    square: :meadow,
    dx: -46.0,
    dy: -12.0,
    walls: "M-19 0l3-20h32l3 20z",
    roofs: "M-20-20Q-5-27 0-40Q5-27 20-20z",
    darks: "M-6 0l6-17 6 17z",
    lines: "M0-40v-10l10 3-10 3M-16-20l-10 20M16-20l10 20",
  },
  Landmark {
    square: :church,
    dx: 0.0,
    dy: -19.0,
    walls: "M-14 0v-26h52V0zM-34 0v-52h22V0z",
    roofs: "M-37-52l14-34 14 34zM-12-26v-15h46l8 15z",
    darks: "M-28 0v-11a5 5 0 0 1 10 0V0zM-26-36v-7a3 3 0 0 1 6 0v7zM-4-7v-10l3-4 3 4v10zM10-7v-10l3-4 3 4v10zM24-7v-10l3-4 3 4v10z",
    lines: "M-23-86v-10M-27-92h8M-34-29h22",
  },
  Landmark {
    square: :cross,
    dx: -6.0,
    dy: -22.0,
    walls: "M-22 0v-4h44v4zM-18-4v-20h36v20zM-4-37v-8h8v8z",
    roofs: "M-24-24l17-14h14l17 14z",
    darks: "M-15-4v-12a4 4 0 0 1 8 0v12zM-4-4v-12a4 4 0 0 1 8 0v12zM7-4v-12a4 4 0 0 1 8 0v12z",
    lines: "M0-45v-13M-5-53h10",
  },
  Landmark {
    square: :hall,
    dx: 22.0,
    dy: -21.0,
    walls: "M-34 0v-30h68V0zM-9-42v-20h18v20z",
    roofs: "M-38-30l10-14h56l10 14zM-12-62q2-14 12-16q10 2 12 16z",
    darks: "M-6 0v-12a6 6 0 0 1 12 0V0zM-28-23h6v12h-6zM-17-23h6v12h-6zM11-23h6v12h-6zM22-23h6v12h-6z",
    lines: "M0-78v-8l8 2-8 3M-5-53a5 5 0 1 0 10 0a5 5 0 1 0-10 0M0-56v3h-3",
  },
  Landmark {
    square: :bakery,
    dx: 4.0,
    dy: -19.0,
    walls: "M10-36v-16h9v16zM-23 0v-26h46V0z",
    roofs: "M-28-26l9-16h38l9 16z",
    darks: "M8 0v-16h9V0zM-17-18h18v10h-18z",
    lines: "M-8-18v10M14-55q-6-5 0-9t1-10M-23-22h-12M-36-17a4 4 0 1 0 8 0a4 4 0 1 0-8 0",
  },
  Landmark {
    square: :battery,
    dx: 40.0,
    dy: -16.0,
    walls: "M-26 0l4-24h-2v-7h8v4h5v-4h8v4h6v-4h8v4h5v-4h8v7h-2l4 24z",
    roofs: "M0-58h20l-5 6 5 6H0z",
    darks: "M-14-17h7v6h-7zM7-17h7v6H7z",
    lines: "M0-27v-33M-24-7h48",
  },
  Landmark {
    square: :inn,
    dx: 22.0,
    dy: -19.0,
    walls: "M-25 0v-15h-3v-17h56v17h-3V0z",
    roofs: "M-32-32l10-17h44l10 17z",
    darks: "M-4 0v-12h9V0zM-19-11h9v6h-9zM11-11h9v6h-9zM-40-26h8v9h-8z",
    lines: "M-28-15h56M-14-32v17l14-17v17M0-32l14 17v-17M-28-29h-13M12-49v-6h5v6",
  },
]

pub view Building(landmark: Landmark) {
  <g class="landmark" transform="translate({landmark.base().pair()})">
    <path class="walls" d={landmark.walls}/>
    <path class="roofs" d={landmark.roofs}/>
    <path class="darks" d={landmark.darks}/>
    <path class="lines" d={landmark.lines}/>
  </g>
}
