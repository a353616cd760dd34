// How fast a group goes, which depends on who in it agrees to work.
import ./course { Gradient }
import ./drafting { Crew, CrewSize, max_crew, Rider, Tempo }
import ./effort { Budget, Pace }

// What a group knows as it starts a kilometer. `seconds_to_go` is an estimate.
pub data Outlook { gradient: Gradient, seconds_to_go: Int }

// What each task takes from the tank, in joules a second.
const work_watts = 100
const chase_watts = 230
const jump_watts = 700
const max_press_on_watts = 330

// Returns what the rider will spend on the front, or none if they won't work.
fn offered_watts(rider: Rider, outlook: Outlook) -> Size? {
  match rider.task {
    :follow | :chase(_, :off) | :shelter(_) | :mark(_, _) => none
    :work => work_watts
    :chase(_, :on) => chase_watts
    :jump => jump_watts
    :press_on => min(rider.energy / outlook.seconds_to_go, max_press_on_watts)
  }
}

data Offer { rider: Rider, watts: Size }

spec fn suits_someone(tempo: Tempo, offers: [Offer], gradient: Gradient) -> Bool {
  tempo.gradient == gradient
    and any offer in offers { drafting.can_follow(offer.rider, gradient, tempo.pace) }
}

// A crew goes only as fast as its slowest member can, so the fastest crew may leave some offers
// out. Of two that are as fast, this returns the larger.
fn fastest_crew(offers: [Offer], largest: CrewSize, gradient: Gradient) -> Tempo? {
  claim if result is some(tempo) { suits_someone(tempo, offers, gradient) }
  claim if result is some(tempo) {
    every bib in tempo.crew {
      any offer in offers { offer.rider.bib == bib }
    }
  }

  var best: Tempo? = none
  for size in 1..min(largest, offers.size) + 1 {
    var paces = offers.map(offer => {
      budget = Budget { watts: offer.watts, energy: offer.rider.energy }
      wind = drafting.wind_in_turns(size)
      pace = effort.fastest_pace(offer.rider.style, gradient, wind, budget)
      (pace, offer.rider.energy, offer.rider.bib)
    })

    // Of those who are as fast, the freshest work, and then the lower bibs. Any tie that was left
    // would go by the order of the group, which is the draw's.
    paces.sort_by(((pace, energy, bib)) => (pace, -energy, bib))
    pace = paces[size - 1].0

    prove every offer in offers {
      drafting.price(offer.rider, gradient, 65, pace)
        <= drafting.price(offer.rider, gradient, drafting.wind_in_turns(size), pace)
    } by {
      effort.less_wind_never_costs_more(
        offer.rider.style,
        gradient,
        65,
        drafting.wind_in_turns(size),
        pace,
      )
    }

    if best is some(smaller) and smaller.pace < pace { continue }
    best = Tempo { gradient, pace, crew: paces[..size].map(((_, _, bib)) => bib) }
  }

  best
}

// With nobody working, a group still rolls along, as fast as three of it can go for nothing.
const idle_crew = 3

pub fn set_tempo(group: [Rider], outlook: Outlook) -> Tempo {
  require not group.is_empty()

  // At least one of the group can always hold the pace, so no group is left stranded.
  claim result.gradient == outlook.gradient
  claim any rider in group { drafting.can_follow(rider, outlook.gradient, result.pace) }
  claim drafting.has_willing_crew(result, group)

  everyone = group.map(rider => Offer { rider, watts: 0 })
  idle = fastest_crew(everyone, idle_crew, outlook.gradient) else panic("a group has a rider")
  offers = group.filter_map(rider => Offer { rider, watts: try offered_watts(rider, outlook) })
  if fastest_crew(offers, max_crew, outlook.gradient) is some(led) and led.pace < idle.pace {
    return led
  }

  Tempo { gradient: outlook.gradient, pace: idle.pace }
}
