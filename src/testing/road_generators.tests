// Turns generated values into riders, orders and fields. There are twelve riders, with bibs from 0,
// so that an order often names one of them.
import ../drafting { Quarry, Rider, Task }
import ../effort { Energy }
import ../plan { Action, Order }
import ../road { Field, Group }
import ../roster { Bib, Style }

pub type Small = Int where 0 <= it < 12
pub type Few = List<Small> where 1 <= it.size <= 3
pub type ShortGap = Int where 0 <= it <= 30

pub data DrawnOrder {
  rider: Small,
  km: Small,
  action: Action,
  leader: Small,
  rivals: Few?,
  gap: ShortGap?,
}

fn different(bibs: Few) -> List<Bib> { Set.of(bibs.map(bib => Int(bib))).keys() }

// Each rider has a style, and an energy that's halved so many times.
pub fn drawn_starters(drawn: [(Style, Energy, Small)]) -> List<Rider> {
  List.filled_by(drawn.size, i => {
    (style, energy, halvings) = drawn[i]
    Rider { bib: i, team: i / 4, style, energy: energy >> halvings }
  })
}

pub fn drawn_orders(told: [DrawnOrder]) -> List<Order> {
  told.map(order => Order {
    rider: order.rider,
    km: order.km,
    action: order.action,
    leader: if order.action is :shelter { order.leader } else { none },
    rivals: match order.action {
      :chase => order.rivals.map(different)
      :mark => different(order.rivals else [order.leader])
      else => none
    },
    gap: if order.action is :chase { order.gap.map(gap => Int(gap)) } else { none },
  })
}

pub type Doing =
  | follow
  | work
  | chase(Few?, ShortGap)
  | jump
  | press_on
  | shelter(Small)
  | mark(Few)

pub type Tenths = Int where 0 <= it <= 60

// A rider, and the tenths of a second since the one before, if they aren't in the same group.
pub data DrawnRider { style: Style, energy: Energy, halvings: Small, doing: Doing, gap: Tenths? }

pub fn drawn_field(drawn: [DrawnRider]) -> Field {
  var field = List<Group>(), clock = 0
  for bib, each in drawn {
    clock += (each.gap else 0) * 100
    if field.last()?.clock != clock { field.push(Group { clock, riders: [] }) }
    task: Task = match each.doing {
      :follow => :follow
      :work => :work
      :chase(rivals, gap) => :chase(Quarry { rivals: rivals.map(different), gap }, :off)
      :jump => :jump
      :press_on => :press_on
      :shelter(leader) => :shelter(leader)
      :mark(rivals) => :mark(different(rivals), :stays)
    }

    energy = each.energy >> each.halvings
    field[field.size - 1].riders.push(Rider { bib, team: bib % 3, style: each.style, energy, task })
  }

  field
}
