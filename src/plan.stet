// What a manager tells their riders to do in a stage.
import json { Json }
import ./course { max_stage_km }
import ./drafting { Task }
import ./roster { Bib }

pub type Action = follow | work | chase | attack | shelter
pub type Kilometer = Int where 0 <= it < max_stage_km

// An order stands from `km` until the same rider's next one. `leader` is whom to shelter.
pub data Order is Json { rider: Bib, km: Kilometer, action: Action, leader: Bib? = none }
  where (action is :shelter) == (leader is not none),
    "needs a leader if, and only if, it's to shelter"

pub fn Order.task(self) -> Task {
  match @action {
    :follow => :follow
    :work => :work
    :chase => :chase
    :attack => :jump
    :shelter => :shelter(@leader else panic("an order to shelter names a leader"))
  }
}
