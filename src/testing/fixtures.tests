// The one way that tests write down a stage, a team and its orders.
import json { Json }
import ../course { Section, Stage }
import ../drafting { Rider }
import ../effort { full_tank }
import ../plan { Order }
import ../roster { Bib, Style }

// Each section is a length in km and a gradient.
pub fn stage_of(sections: [(Int, Int)]) -> Stage {
  Stage { name: "Test", sections: sections.map(((km, gradient)) => Section { km, gradient }) }
}

// For the road alone, which needs no names. Takes the styles of teams 1, 2 and so on.
pub fn fresh_riders(teams: [List<Style>]) -> List<Rider> {
  var riders = List<Rider>()
  for at, styles in teams {
    for position, style in styles {
      riders.push(Rider { bib: at * 10 + position + 11, team: at + 1, style, energy: full_tank })
    }
  }

  riders
}

// A team as its manager enters it. It doesn't use the program's own type, so it can hold what the
// program has to refuse.
pub data TeamForm is Json { name: Text, riders: List<RiderForm> }
pub data RiderForm is Json { name: Text, style: Style }

pub fn team(name: Str, riders: [(Str, Style)]) -> TeamForm {
  TeamForm { name, riders: riders.map(((rider, style)) => RiderForm { name: rider, style }) }
}

// Riders for `team` who are all of one style.
pub fn alike(style: Style, names: [Str]) -> List<(Str, Style)> { names.map(name => (name, style)) }

// The two teams of README.md's trial.
pub const red_team = team("Red", alike(:rouleur, ["Ada", "Bea"]))

pub const blue_team =
  team("Blue", alike(:sprinter, ["Sam"]) + alike(:rouleur, ["Tom", "Uma", "Val", "Wes", "Xan"]))

// Each of these gives the same order to all of `riders`. Join them with `+`.
pub fn follow(riders: [Bib], km: Int) -> List<Order> {
  riders.map(rider => Order { rider, km, action: :follow })
}

pub fn work(riders: [Bib], km: Int) -> List<Order> {
  riders.map(rider => Order { rider, km, action: :work })
}

pub fn attack(riders: [Bib], km: Int) -> List<Order> {
  riders.map(rider => Order { rider, km, action: :attack })
}

pub fn chase(riders: [Bib], km: Int, rivals: List<Bib>? = none, gap: Int? = none) -> List<Order> {
  riders.map(rider => Order { rider, km, action: :chase, rivals, gap })
}

pub fn shelter(riders: [Bib], km: Int, leader: Bib) -> List<Order> {
  riders.map(rider => Order { rider, km, action: :shelter, leader })
}

pub fn mark(riders: [Bib], km: Int, rivals: List<Bib>) -> List<Order> {
  riders.map(rider => Order { rider, km, action: :mark, rivals })
}
