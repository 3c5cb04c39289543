// One contest: its candidates, and its own count of each precinct that it covers.
import ./areas { Area, AreaName, is_in, leaders_in }
import ./precincts { Precinct, has_same_figures, is_dated, is_same_place }

// The contest that `init` makes.
pub const main_name = "main"

pub data Contest { name: Text, covers: AreaName, candidates: List<Text>, precincts: List<Precinct> }

// A contest in one area, which is what has leaders.
pub data Race { contest: Text, area: AreaName }

pub fn Contest.main(take candidates: List<Text>, take precincts: List<Precinct>) -> Contest {
  Contest { name: main_name, covers: areas.total(), candidates, precincts }
}

// Returns the total, then the counties and then the districts.
pub fn Contest.areas(self) -> List<Area> { areas.all_of(@precincts, @candidates.size) }

// Whether the two differ in nothing but their precincts' reports and voters.
pub spec fn is_same_contest(was: Contest, now: Contest) -> Bool {
  now.name == was.name
    and now.covers == was.covers
    and now.candidates == was.candidates
    and now.precincts.size == was.precincts.size
    and every at, precinct in now.precincts { is_same_place(was.precincts[at], precinct) }
}

pub spec fn never_goes_back(was: Contest, now: Contest) -> Bool {
  now.precincts.size == was.precincts.size and every at, precinct in now.precincts {
    precincts.never_goes_back(was.precincts[at], precinct)
  }
}

pub spec fn keeps_held(was: Contest, now: Contest) -> Bool {
  now.precincts.size == was.precincts.size
    and every at, precinct in now.precincts { precincts.keeps_held(was.precincts[at], precinct) }
}

// Whether readers would get the same counts and voters from the two.
pub spec fn has_no_news(was: Contest, now: Contest) -> Bool {
  now.precincts.size == was.precincts.size
    and every at, precinct in now.precincts { has_same_figures(was.precincts[at], precinct) }
}

// Whether just the precincts whose figures have changed are dated anew, with `root`.
pub spec fn dates_news(was: Contest, now: Contest, root: Int) -> Bool {
  now.precincts.size == was.precincts.size
    and every at, precinct in now.precincts { is_dated(was.precincts[at], precinct, root) }
}

// Nobody leads in a contest that isn't there yet.
pub spec fn leaders_of(contests: [Contest], race: Race) -> [Int] {
  at = contests.find_where(contest => contest.name == race.contest) else return []
  leaders_in(contests[at].precincts, race.area, contests[at].candidates.size)
}

pub spec fn has_race(contests: [Contest], race: Race) -> Bool {
  any contest in contests {
    contest.name == race.contest
      and any precinct in contest.precincts { is_in(precinct, race.area) }
  }
}

// Returns each race's leaders, by contest and then by area.
pub fn leaders_by_race(contests: [Contest]) -> Map<Race, List<Size>> {
  proved require contests.all_distinct(contest => contest.name)
  claim every race: Race { result.has(race) == has_race(contests, race) }
  claim every race: Race { (result.get(race) else []) == leaders_of(contests, race) }

  var found = Map<Race, List<Size>>()
  for contest in contests {
    for area, leaders in areas.leaders_by_area(contest.precincts, contest.candidates.size) {
      found[Race { contest: contest.name, area }] = leaders
    }
  }

  found
}
