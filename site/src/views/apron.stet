// The map of the ramp: the terminal, the service road, and a row of six stands.
import ../classes
import ../console
import ../picking
import ../rules/tasks { Equipment, Task }
import ../rules/turn { Turn }
import ../rules/vehicle { Stand, Unit, stands }
import ../words
import ./figures { Aircraft, Van, VehicleBody }

const stand_width = 200
const width = 1200
const height = 300
const nose_y = 126

// How far an aircraft has rolled back when its pushback ends.
const pushback_distance = 70

fn center(stand: Stand) -> Int { stand * stand_width + stand_width / 2 }

// The two vehicles of a kind keep to different lanes, so that they never overlap.
fn lane_y(unit: Unit) -> Int { 40 + 27 * (Int(unit) % 2) }

// Both of these are measured from the middle of a stand.
table road_x(equipment: Equipment) -> Int {
  :loader     => 66
  :fuel_truck => -66
  :tug        => 0
}

table work_spot(equipment: Equipment) -> (Int, Int) {
  :loader     => (45, nose_y + 34)
  :fuel_truck => (-58, nose_y + 36)
  :tug        => (0, nose_y - 22)
}

fn rolled_back(turn: Turn) -> Int {
  pushback_distance * turn.minutes_worked(:push) / turn.length(:push)
}

fn livery(code: Str) -> Literal {
  match code.first_bytes(2) {
    "KV" => "#e5484d"
    "TN" => "#3e7bfa"
    "AU" => "#f59f2c"
    else => "#2fae74"
  }
}

pub view Apron() {
  <div class="apron panel">
    <svg viewBox="0 0 {width} {height}" role="img" aria-label="Map of the stands and the vehicles">
      <Ground/>
      for stand in stands { <Parking stand={stand}/> }
      for option in picking.options { <Target option={option}/> }
      for unit in Unit.all { <Route unit={unit}/> }
      for unit in Unit.all { <Marker unit={unit}/> }
    </svg>
  </div>
}

view Ground() {
  <rect class="concrete" width={width} height={height}/>
  for x in 0..width by 50 { <path class="joint" d="M{x} 82V{height}"/> }
  for y in 130..height by 50 { <path class="joint" d="M0 {y}H{width}"/> }
  <rect class="road" y="24" width={width} height="59"/>
  <path class="road-edge" d="M0 83H{width}"/>
  <path class="road-middle" d="M0 53.5H{width}"/>
  <rect class="terminal" width={width} height="22"/>
  <path class="windows" d="M6 15H{width}"/>
}

view Parking(stand: Stand) {
  live turn = console.ramp.turn(stand)
  live is_inbound = console.ramp.now < @turn.arrives_at
  live is_away = @is_inbound or @turn.departed_at is not none
  live y = if @is_away { height + 20 } else { nose_y + rolled_back(@turn) }

  <g class="stand" transform="translate({center(stand)} 0)">
    <rect class="bay" x="-94" y="90" width="188" height={height} rx="8"/>
    <path class="lead-in" d="M0 {height}V{nose_y + 8}m-12 0h24"/>
    <rect class="sign" x="-36" y="2" width="72" height="18" rx="3"/>
    <text class="sign-text" y="15.5">"STAND {stand + 1}"</text>
    if @is_away {
      <rect class="concrete" x="-80" y="186" width="160" height="52"/>
      <text class="away-code" y="209">{@turn.flight.code}</text>
      <text class="away-note" y="229">
        if @turn.departed_at is some(minute) {
          "left at {console.time(minute)}"
        } else {
          "arrives in {@turn.arrives_at - console.ramp.now} min"
        }
      </text>
    }
    <CrewVan stand={stand} task={:clean} label="CLEAN"/>
    <CrewVan stand={stand} task={:cater} label="CATER"/>
    <g class="parked" class.away={@is_away} style.translate="0 {@y}px">
      <Aircraft livery={livery(@turn.flight.code)}/>
    </g>
  </g>
}

// A crew's van is against the cabin door while they work, and stands off while they wait for it.
view CrewVan(stand: Stand, task: Task, label: Str) {
  live turn = console.ramp.turn(stand)
  live is_here = console.ramp.now >= @turn.opens_at(task) and not @turn.is_done(task)
  live is_at_door = console.ramp.is_working(stand, task) or @turn.is_done(task)

  <g
    class="crew"
    class.away={not @is_here}
    style.translate={if @is_at_door { "37px 246px" } else { "64px 272px" }}
  >
    <Van label={label}/>
  </g>
}

// A stand that the picked vehicle can be sent to, with what that would do to the delay.
view Target(option: picking.Option) {
  <g
    class="target tone-{classes.effect_tone(option.effect)}"
    data-stand={option.job.stand + 1}
    transform="translate({center(option.job.stand)} 0)"
    role="presentation"
    on.click={picking.send_to(option.job.stand)}
  >
    <rect class="outline" x="-94" y="90" width="188" height={height - 94} rx="8"/>
    <rect class="pill" x="-58" y="95" width="116" height="26" rx="13"/>
    <text y="113">{words.effect(option.effect)}</text>
  </g>
}

// The road that a vehicle still has to drive.
view Route(unit: Unit) {
  live vehicle = console.ramp.vehicle(unit)
  live offset = road_x(unit.equipment)

  if @vehicle.duty is :sent(stand) and stand != @vehicle.place {
    end = center(stand) + work_spot(unit.equipment).0
    <g class="route kind-{unit.equipment.name}">
      <path d="M{center(@vehicle.place) + @offset} {lane_y(unit)}H{end}V100"/>
      <circle cx={end} cy="100" r="5"/>
    </g>
  }
}

// The two directions are separate groups, so that a vehicle keeps to the road and then turns in.
view Marker(unit: Unit) {
  live vehicle = console.ramp.vehicle(unit)
  live is_serving = @vehicle.is_serving(@vehicle.place)
  live is_towing = @is_serving and unit.equipment == :tug
  live spot = if @is_serving {
    work_spot(unit.equipment)
  } else {
    (road_x(unit.equipment), lane_y(unit))
  }

  live pushed = if @is_towing { rolled_back(console.ramp.turn(@vehicle.place)) } else { 0 }

  <g
    class="marker kind-{unit.equipment.name}"
    class.serving={@is_serving}
    class.towing={@is_towing}
    class.broken={@vehicle.duty is :broken(_)}
    class.picked={picking.picked == unit}
    data-unit={unit.name}
    role="presentation"
    on.click={picking.toggle(unit)}
    style.translate="{center(@vehicle.place) + @spot.0}px 0"
  >
    <g class="across" style.translate="0 {@spot.1}px">
      <g class="pushing" style.translate="0 {@pushed}px">
        <circle class="halo" r="31"/>
        <g class="chassis"><VehicleBody equipment={unit.equipment}/></g>
        <text class="tag" y="4.5">{unit.tag}</text>
        if @vehicle.duty is :broken(_) {
          <path class="fault" d="M22-21l9 16H13Z"/>
          <text class="fault-mark" x="22" y="-7">"!"</text>
        }
      </g>
    </g>
  </g>
}
