// A drawing that stands in for the photograph: starlings over a pier at dusk.
import random

const bird_count = 4200

// The birds are scattered over a twisted ribbon, which is darkest where it's seen edge on.
fn flock() -> Text {
  var dice = random.new(7), path = ""
  for _ in 0..bird_count {
    along = (dice.float() + dice.float()) / 2.0
    across = (dice.float() * 2.0 - 1.0) * (along * 3.14).sin()
    x = 10.0 + 290.0 * along + 30.0 * across * (along * 6.0 + across).sin()
    y = 68.0 + 22.0 * (along * 8.0 - 2.2).sin() + 42.0 * across * (along * 5.0 - 1.2).cos()
    path.add("M{(x + dice.float() * 6.0).to_fixed(1)} {(y + dice.float() * 7.0).to_fixed(1)}h.4")
  }

  path
}

pub view Picture() {
  <svg
    viewBox="0 0 320 200"
    role="img"
    aria-label="A flock of starlings twisting over a pier at dusk"
  >
    <linearGradient id="dusk" x2="0" y2="1">
      <stop offset="0" stop-color="#9d978e"/>
      <stop offset="0.8" stop-color="#f1ebdf"/>
      <stop offset="0.8" stop-color="#8c867d"/>
      <stop offset="1" stop-color="#37332f"/>
    </linearGradient>
    <rect width="320" height="200" fill="url(#dusk)"/>
    <path d="M69 160a13 13 0 1 1 24 0z" fill="#fffefa"/>
    <path d="M68 163h26M72 167h19M69 171h21M76 176h13M77 182h8" stroke="#f1ebdf" opacity="0.6"/>
    <path d={flock()} stroke="#1d1a17" stroke-width="0.8" stroke-linecap="round"/>
    <path d="M176 156v-3h6v-8h7q11-13 22 0h7v8h40v-5l6-3 6 3v5h50v3z" fill="#1d1a17"/>
    <path d="M179 163h141" stroke="#1d1a17" stroke-width="15" stroke-dasharray="1.2 6"/>
  </svg>
}
