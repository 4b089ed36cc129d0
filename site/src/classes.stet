// The ends of the class names in style.css that color a task or a figure, as in "tone-late".
import ./rules/tasks { Equipment }

pub table kind(equipment: Equipment?) -> Literal {
  some(:loader)     => "loader"
  some(:fuel_truck) => "fuel_truck"
  some(:tug)        => "tug"
  none              => "crew"
}

pub table spare_tone(spare: Int) -> Literal {
  ..=-1 => "late"
  0..=4 => "tight"
  else  => "good"
}

// `minutes` is what a move adds to the expected delay.
pub table effect_tone(minutes: Int) -> Literal {
  ..=-1 => "good"
  0     => "plain"
  else  => "late"
}
