// The drawings on the apron. Each is drawn at the origin, and placed by its caller.
import ../rules/tasks { Equipment }

// Seen from above, with its nose at the origin and pointing up.
pub view Aircraft(livery: Literal) {
  <g class="aircraft" style.--livery={livery}>
    <rect class="livery" x="-35" y="52" width="11" height="22" rx="4"/>
    <rect class="livery" x="24" y="52" width="11" height="22" rx="4"/>
    <path class="wing" d="M-9 56 -80 96v10L-30 92H30l50 14V96L9 56Z"/>
    <path class="wing" d="M-4 134-32 153v7L0 152l32 8v-7L4 134Z"/>
    <path class="livery" d="M-80 96v10l7-2V92ZM80 96v10l-7-2V92Z"/>
    <path
      class="body"
      d="M0 0C7 1 11 14 11 28v88c0 14-6 36-11 45-5-9-11-31-11-45V28C-11 14-7 1 0 0Z"
    />
    <path class="glass" d="M-7 17Q0 7 7 17l-2 2Q0 14-5 19Z"/>
    <path class="livery" d="M0 118c4 10 4 26 0 44-4-18-4-34 0-44Z"/>
  </g>
}

// Its color comes from the `--kind` of whatever it's in.
pub view VehicleBody(equipment: Equipment) {
  <path class="wheels" d="M-16-12h8v24h-8ZM9-12h8v24H9Z"/>
  match equipment {
    :loader => {
      <rect class="belt" x="-34" y="-5" width="24" height="10" rx="2"/>
      <path class="ribs" d="M-30-5V5M-26-5V5"/>
      <rect class="paint" x="-21" y="-10" width="42" height="20" rx="3"/>
    }
    :fuel_truck => {
      <rect class="paint" x="14" y="-9" width="14" height="18" rx="3"/>
      <rect class="glass" x="21" y="-7" width="4" height="14" rx="1"/>
      <rect class="paint" x="-26" y="-10" width="42" height="20" rx="10"/>
    }
    :tug => {
      <path class="bar" d="M18 0h12"/>
      <rect class="paint" x="-19" y="-10" width="38" height="20" rx="6"/>
    }
  }
}

pub view Van(label: Str) {
  <rect class="van" x="-25" y="-9" width="50" height="18" rx="4"/>
  <text class="van-label" y="3.5">{label}</text>
}
