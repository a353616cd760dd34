// The one way that tests write down a team and its orders.
import json { Json }
import ../plan { Order }
import ../roster { Bib, Style }

// A team as its manager enters it. It doesn't use the program's own type, so it can hold what the
// program has to refuse.
pub data TeamForm is Json { name: Text, riders: List<RiderForm> }
pub data RiderForm is Json { name: Text, style: Style }

pub fn team(name: Str, riders: [(Str, Style)]) -> TeamForm {
  TeamForm { name, riders: riders.map(((rider, style)) => RiderForm { name: rider, style }) }
}

// Riders for `team` who are all of one style.
pub fn alike(style: Style, names: [Str]) -> List<(Str, Style)> { names.map(name => (name, style)) }

// The two teams of README.md's trial.
pub const red_team = team("Red", alike(:rouleur, ["Ada", "Bea"]))

pub const blue_team =
  team("Blue", alike(:sprinter, ["Sam"]) + alike(:rouleur, ["Tom", "Uma", "Val", "Wes", "Xan"]))

// Each of these gives the same order to all of `riders`. Join them with `+`.
pub fn follow(riders: [Bib], km: Int) -> List<Order> {
  riders.map(rider => Order { rider, km, action: :follow })
}

pub fn work(riders: [Bib], km: Int) -> List<Order> {
  riders.map(rider => Order { rider, km, action: :work })
}

pub fn attack(riders: [Bib], km: Int) -> List<Order> {
  riders.map(rider => Order { rider, km, action: :attack })
}

pub fn chase(riders: [Bib], km: Int, rivals: List<Bib>? = none, gap: Int? = none) -> List<Order> {
  riders.map(rider => Order { rider, km, action: :chase, rivals, gap })
}

pub fn shelter(riders: [Bib], km: Int, leader: Bib) -> List<Order> {
  riders.map(rider => Order { rider, km, action: :shelter, leader })
}

pub fn mark(riders: [Bib], km: Int, rivals: List<Bib>) -> List<Order> {
  riders.map(rider => Order { rider, km, action: :mark, rivals })
}
