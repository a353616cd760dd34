// What a manager tells their riders to do in a stage.
import error
import json { Json }
import ./course { max_stage_km }
import ./drafting { Quarry, Task }
import ./roster { Bib, Team }

pub type Action = follow | work | chase | attack | shelter | mark
pub type Kilometer = Int where 0 <= it < max_stage_km
pub type Gap = Int where 0 <= it <= 3_600

pub type Rivals = List<Bib>
  where 1 <= it.size <= 10 and Set.of(it).size == it.size, "must be 1 to 10 different bibs"

// An order stands from `km` until the same rider's next one. `leader` is whom to shelter, `rivals`
// is whom to mark or chase, and `gap` is the lead in seconds that sets off a chase.
pub data Order is Json {
  rider: Bib,
  km: Kilometer,
  action: Action,
  leader: Bib? = none,
  rivals: Rivals? = none,
  gap: Gap? = none,
}
  where (action is :shelter) == (leader is not none),
    "needs a leader if, and only if, it's to shelter",
    rivals is none or action is :chase | :mark, "can have rivals only if it's to mark or chase",
    action is not :mark or (rivals is some(marked) and marked.size <= 3),
    "needs 1 to 3 rivals to mark",
    gap is none or action is :chase, "can have a gap only if it's to chase"

pub fn Order.task(self) -> Task {
  match @action {
    :follow => :follow
    :work => :work
    :chase => :chase(Quarry { rivals: @rivals, gap: @gap else 0 }, :off)
    :attack => :jump
    :shelter => :shelter(@leader else panic("an order to shelter names a leader"))
    :mark => :mark(@rivals else panic("an order to mark names rivals"), :stays)
  }
}

// The kind of order that gives a rider this task.
pub table action_of(task: Task) -> Action {
  :follow            => :follow
  :work              => :work
  :chase(_, _)       => :chase
  :jump or :press_on => :attack
  :shelter(_)        => :shelter
  :mark(_, _)        => :mark
}

// One team's orders for one stage.
pub type Plan = List<Order> where it.size <= 120, "must have at most 120 orders"

// Team 3's riders are 31, 32 and so on.
spec fn rides_for(bib: Bib, team: Team) -> Bool {
  bib / 10 == team.number and 1 <= bib % 10 <= team.riders.size
}

spec fn is_rival(bib: Bib, team: Team, entered: [Team]) -> Bool {
  not rides_for(bib, team) and any other in entered { rides_for(bib, other) }
}

spec fn can_be_carried_out(order: Order, team: Team, entered: [Team], km: Int) -> Bool {
  rides_for(order.rider, team)
    and order.km < km
    and (if order.leader is some(leader) { rides_for(leader, team) and leader != order.rider })
    and if order.rivals is some(rivals) {
      every rival in rivals { is_rival(rival, team, entered) }
    }
}

spec fn has_repeat(orders: [Order]) -> Bool {
  any j in 0..orders.size {
    any i in 0..j {
      orders[i].rider == orders[j].rider and orders[i].km == orders[j].km
    }
  }
}

// Fails with 400 unless this team can carry out the orders on a stage of `km` kilometers. `entered`
// is the start list.
pub fn check_orders(orders: [Order], team: Team, entered: [Team], km: Int) {
  // Orders are accepted exactly when each can be carried out, and no rider has two at once. So no
  // manager commands another's rider.
  claim succeeds
    == (not has_repeat(orders)
      and every order in orders { can_be_carried_out(order, team, entered, km) })

  for at, order in orders {
    (rider, mark) = (order.rider, Int(order.km))
    error.check(team.has(rider), "rider {rider} isn't in your team")
    error.check(mark < km, "km {mark} isn't before the finish, which is at km {km}")
    if order.leader is some(leader) {
      error.check(
        team.has(leader) and leader != rider,
        "rider {rider} can only shelter a team-mate",
      )
    }

    if order.rivals is some(rivals) {
      for rival in rivals {
        is_entered = entered.any(other => other.has(rival))
        error.check(is_entered and not team.has(rival), "rival {rival} isn't in another team")
      }
    }

    is_repeat = orders[..at].any(earlier => earlier.rider == rider and earlier.km == mark)
    error.check(not is_repeat, "rider {rider} has two orders at km {mark}")
  }
}
