// The townspeople, the carts and the historian. Each stands on the origin, and faces right.
import icons
import ../story { Actor, Event }

const skin: Literal = "#f0c9a0"
const gold: Literal = "#e8b53a"
const white: Literal = "#fffdf5"
const black: Literal = "#33271e"
const wood: Literal = "#a87b4a"
const head = "M-4.5-25a4.5 4.5 0 1 0 9 0a4.5 4.5 0 1 0-9 0"
const coat = "M-7-6l3-15h8l3 15z"
const wagon = "M-15-12h28v4h-28zM13-10l7-3"

pub table color(actor: Actor) -> Literal {
  :messenger => "#c5302a"
  :mayor     => "#27509b"
  :captain   => "#c96a0a"
  :poet      => "#1f7d5c"
  :bishop    => "#7d3a9c"
  :bride     => "#cf4f8b"
  :statue    => "#5f7480"
  :cake      => "#96602a"
  :cannon    => "#3c3c3c"
}

pub table emblem(event: Event) -> icons.Drawing {
  :ban       => icons.megaphone
  :charter   => icons.feather
  :duel      => icons.swords
  :writ      => icons.scroll
  :wedding   => icons.heart
  :unveiling => icons.sparkles
  :feast     => icons.cake
  :salute    => icons.bomb
  :arrest    => icons.lock
}

pub view Figure(actor: Actor) {
  <g class="figure">
    if not actor.is_cart {
      <path class="leg" d="M-1-8V0h2.5"/>
      <path class="leg other" d="M1-8V0h2.5"/>
    }
    <Costume actor={actor}/>
    if actor.is_cart {
      <path fill={wood} d={wagon}/>
      <Wheel x={-8.0} radius={5.0}/>
      <Wheel x={7.0} radius={5.0}/>
    }
  </g>
}

view Costume(actor: Actor) {
  live cloth = color(actor)

  match actor {
    :messenger => {
      <path fill={@cloth} d="M-3-21q-6 3-11 10l7 2zM-6-7l2-14h8l2 14z"/>
      <path fill={skin} d={head}/>
      <path fill={white} d="M-2-30q-6-8-11-4q5 0 9 6zM4-15l9-7 2 3-9 7z"/>
      <path fill={@cloth} d="M-6-27q4-9 14 0z"/>
    }
    :mayor => {
      <path fill={@cloth} d="M-8-5q-3-12 4-16h8q10 6 5 16z"/>
      <path fill={gold} d="M-4-21q5 9 9 0l2 1q-5 12-13 0z"/>
      <path fill={skin} d={head}/>
      <path fill={black} d="M-8-28h4l1-9h6l1 9h4z"/>
    }
    :captain => {
      <path fill={@cloth} d={coat}/>
      <path fill={white} d="M-4-20l10 10v3l-11-10zM8-12l5-18 1 1-4 17z"/>
      <path fill={skin} d={head}/>
      <path fill="#b9c0c4" d="M-9-29l4 1q5-12 10 0l4-1q-9 6-18 0z"/>
    }
    :poet => {
      <path fill={@cloth} d="M-6-6l3-15h6l3 15z"/>
      <path fill={white} d="M5-14q1-10 9-13q0 9-9 13z"/>
      <path fill={skin} d={head}/>
      <path fill={@cloth} d="M-10-26q0-8 10-7q6 1 5 5z"/>
    }
    :bishop => {
      <path fill={@cloth} d="M-9-2q0-14 5-19h8q6 5 5 19z"/>
      <path fill={gold} d="M0-20h3v18H0z"/>
      <path fill={skin} d={head}/>
      <path fill={white} d="M-4-28q-3-7 4-13q7 6 4 13z"/>
      <path fill="none" d="M0-29v-8M-2-34h4M12 0v-29a3.5 3.5 0 1 1 4 2"/>
    }
    :bride => {
      <path fill={white} d="M-2-30q-9 4-12 20l9-4z"/>
      <path fill="#fbdbe8" d="M-10-2q2-10 7-13l-1-6h8l-1 6q5 3 7 13z"/>
      <path fill={skin} d={head}/>
      <path fill={@cloth} d="M-5-28q5-7 10 0zM4-16a3.5 3.5 0 1 0 7 0a3.5 3.5 0 1 0-7 0"/>
    }
    :statue => {
      <path fill="#b7c2c7" d="M-8-12v-4h14v4zM-5-16l1-14h6l7-7 2 2-7 8-1 11z"/>
      <path fill="#b7c2c7" d="M-4.5-33a3.5 3.5 0 1 0 7 0a3.5 3.5 0 1 0-7 0"/>
    }
    :cake => {
      <path fill={white} d="M-12-12v-7h22v7zM-5-26v-6h8v6z"/>
      <path fill="#f2b5c8" d="M-9-19v-7H7v7z"/>
      <path fill="#c5302a" d="M-3-34a2 2 0 1 0 4 0a2 2 0 1 0-4 0"/>
    }
    :cannon => {
      <path fill={wood} d="M-9-12l3-7h7l3 7z"/>
      <path fill="#55595e" d="M-12-14q-5-5 0-9l26-6 2 6z"/>
    }
  }
}

view Wheel(x: F64, radius: F64) {
  <g transform="translate({x} {-radius})">
    <g class="wheel">
      <circle r={radius} fill={white}/>
      <path class="spokes" d="M{-radius} 0H{radius}M0 {-radius}V{radius}"/>
    </g>
  </g>
}

pub view Historian() {
  <g class="figure">
    <Wheel x={-11.0} radius={7.5}/>
    <Wheel x={12.0} radius={7.5}/>
    <path class="frame" d="M-11-7.5l7-11h13l-10 11zM-1-7.5l-4-14M12-7.5l-4-16h-3"/>
    <path fill="#e04a2f" d="M0-33q-8-3-16-1l3 2-2 3q8-3 14-1z"/>
    <path class="trouser" d="M-5-21l7 5-3 8h3"/>
    <path fill={gold} d="M-9-20l6-13h6l5 9-2 1-5-5-3 8z"/>
    <circle cx="2" cy="-37" r="4.5" fill={skin}/>
    <path fill="#6b3b22" d="M-3-36q-6-1-4-5q2-2 4 0q5-5 9 1q-6 0-9 4z"/>
    <circle class="spokes" cx="5" cy="-37" r="1.7" fill={white}/>
  </g>
}

// A figure by itself, to go beside some text.
pub view Portrait(actor: Actor) {
  <svg class="portrait" viewBox="-20 -42 40 44" aria-hidden="true"><Figure actor={actor}/></svg>
}
