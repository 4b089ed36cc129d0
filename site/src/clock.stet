// Runs the shift's clock.
import ./console

pub table Speed | label: Str | minute_ms: Int {
  slow          | "1×"       | 1500
  medium        | "3×"       | 500
  fast          | "10×"      | 150
}

pub var speed = Speed.slow
pub var is_playing = false

pub live is_ticking = @is_playing and not console.ramp.is_over()

task run_clock {
  run while @is_ticking

  loop {
    await sleep(Duration.from_ms(@speed.minute_ms))
    console.tick()
  }
}

pub fn set_speed(chosen: Speed) { @speed = chosen }
pub fn toggle() { @is_playing = not @is_playing }

pub fn step() {
  @is_playing = false
  console.tick()
}
