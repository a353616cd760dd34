// The one way that tests write down a team.
import json { Json }
import ../roster { Style }

// A team as its manager enters it. It doesn't use the program's own type, so it can hold what the
// program has to refuse.
pub data TeamForm is Json { name: Text, riders: List<RiderForm> }
pub data RiderForm is Json { name: Text, style: Style }

pub fn team(name: Str, riders: [(Str, Style)]) -> TeamForm {
  TeamForm { name, riders: riders.map(((rider, style)) => RiderForm { name: rider, style }) }
}

// Riders for `team` who are all of one style.
pub fn alike(style: Style, names: [Str]) -> List<(Str, Style)> { names.map(name => (name, style)) }
