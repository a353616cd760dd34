// Teams, and what their riders are good at.
import json { Json }
import ./course { Name }

pub const max_teams = 50
pub const max_team_size = 6

// `kilograms` includes the bicycle. A rider can keep up `easy_watts` all day without spending
// energy, and with a full tank can spend `sprint_watts` on top of that at the finish.
pub table Style | kilograms: Int | easy_watts: Int | sprint_watts: Int {
  climber       | 62             | 230             | 1_400
  all_rounder   | 76             | 248             | 1_900
  rouleur       | 86             | 265             | 1_500
  sprinter      | 88             | 240             | 2_400
}

pub data Entrant is Json { name: Name, style: Style }

pub type Entrants = List<Entrant> where 1 <= it.size <= max_team_size, "must have 1 to 6 riders"
pub type TeamNumber = Int where 1 <= it <= max_teams
pub data Team { number: TeamNumber, name: Name, riders: Entrants }

// The number on a rider's back. Team 3 has 31, 32 and so on.
pub type Bib = Int

pub fn Team.bib(self, position: Int) -> Bib { @number * 10 + position + 1 }

pub fn Team.bibs(self) -> List<Bib> { List.filled_by(@riders.size, position => @bib(position)) }

pub fn Team.has(self, bib: Bib) -> Bool { @bib(0) <= bib < @bib(@riders.size) }

// Looks up the names that go with a bib, which has to be one of these teams'.
pub data StartList { teams: List<Team> }

fn StartList.team_of(self, bib: Bib) -> read Team {
  @teams.first_where(team => team.has(bib)) else panic("a rider is on the start list")
}

pub fn StartList.team_name(self, bib: Bib) -> Str { @team_of(bib).name }

pub fn StartList.rider_name(self, bib: Bib) -> Str {
  team = @team_of(bib)
  team.riders[bib - team.bib(0)].name
}
