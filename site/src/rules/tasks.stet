// The six tasks of a turnaround, the equipment that each needs, and how they depend on each other.

pub table Equipment | label: Str {
  loader            | "belt loader"
  fuel_truck        | "fuel truck"
  tug               | "tug"
}

// Cleaners and caterers bring their own vans, so they need none of the shared equipment.
pub table Task | label: Str  | equipment: Equipment? {
  unload       | "Unloading" | some(:loader)
  load         | "Loading"   | some(:loader)
  clean        | "Cleaning"  | none
  cater        | "Catering"  | none
  fuel         | "Fueling"   | some(:fuel_truck)
  push         | "Pushback"  | some(:tug)
}

// Whether `earlier` has to be finished before `task` may start.
pub table needs(task: Task, earlier: Task) -> Bool {
  :load | :unload => true
  :push | :push   => false
  :push | _       => true
  _     | _       => false
}
