// One contest: its candidates, and its own count of each precinct that it covers.
import ./areas { Area, AreaName, is_in, leaders_in }
import ./precincts {
  Figures, Precinct, RootNumber, Voters, has_caught_up, has_figures, has_same_figures,
  is_blank_copy, is_dated, is_same_place, is_withdrawn,
}

// The contest that `init` makes.
pub const main_name = "main"

pub data Contest { name: Text, covers: AreaName, candidates: List<Text>, precincts: List<Precinct> }

// What the ballot says of a contest.
pub data Listing { name: Text, covers: AreaName, candidates: List<Text> }

// A contest in one area, which is what has leaders.
pub data Race { contest: Text, area: AreaName }

pub fn Contest.main(take candidates: List<Text>, take precincts: List<Precinct>) -> Contest {
  Contest { name: main_name, covers: areas.total(), candidates, precincts }
}

// Returns a contest with no reports, or none if it covers none of the site's precincts.
pub fn Contest.start(listing: Listing, all: [Precinct], root: RootNumber) -> Contest? {
  claim (result is not none) == any precinct in all { is_in(precinct, listing.covers) }
  claim if result is some(contest) { contest.listing() == listing and is_new(contest, all, root) }

  Listing { name, covers, candidates } = listing
  precincts = all.filter(precinct => covers.has(precinct)).map(precinct => precinct.blank(root))
  if precincts.is_empty() { return none }
  Contest { name, covers, candidates, precincts }
}

// Whether it has just the precincts that it covers, with their voters and no reports.
pub spec fn is_new(contest: Contest, all: [Precinct], root: Int) -> Bool {
  covered = all.filter(precinct => is_in(precinct, contest.covers))
  contest.precincts.size == covered.size
    and every at, precinct in contest.precincts { is_blank_copy(covered[at], precinct, root) }
}

// Returns the name that marks its files and its lines of output. Those of `main` have none.
pub fn Contest.label(self) -> Text? {
  claim (result is none) == (@name == "main") and (result is none or result == @name)

  if @name == main_name { none } else { @name }
}

pub fn Contest.listing(self) -> Listing {
  claim result.name == @name and result.covers == @covers and result.candidates == @candidates

  Listing { name: @name, covers: @covers, candidates: @candidates }
}

// Returns the total, then the counties and then the districts.
pub fn Contest.areas(self) -> List<Area> { areas.all_of(@precincts, @candidates.size) }

pub fn Contest.precinct(self, id: Str) -> read Precinct? {
  @precincts.first_where(precinct => precinct.id == id)
}

// Corrects a precinct's voters, if the contest covers it and has another number.
pub fn Contest.set_registered(edit self, id: Str, registered: Voters, root: RootNumber) {
  claim fails == is_outvoted(old self, id, registered)
  claim if succeeds {
    is_corrected(old self, self, id, registered)
      and is_same_contest(old self, self)
      and only_advances(old self, self)
      and keeps_held(old self, self)
      and dates_news(old self, self, root)
  }

  for edit precinct in @precincts {
    if precinct.id == id and precinct.registered != registered {
      precinct.set_registered(registered, root)
    }
  }
}

// Whether that precinct has more votes counted than this number of voters.
pub spec fn is_outvoted(contest: Contest, id: Str, registered: Int) -> Bool {
  any precinct in contest.precincts {
    precinct.id == id and precinct.counted is some(report) and report.votes.sum() > registered
  }
}

// Whether that precinct alone has changed, to these voters and the newest held report that fits.
pub spec fn is_corrected(was: Contest, now: Contest, id: Str, registered: Int) -> Bool {
  now.precincts.size == was.precincts.size and every at, before in was.precincts {
    after = now.precincts[at]
    if before.id != id or before.registered == registered {
      after == before
    } else {
      after.registered == registered
        and (after.counted == before.counted or any held in before.held { after.counted == held })
        and every held in before.held { has_caught_up(after, held) }
    }
  }
}

// Withdraws a precinct's report, if the contest covers it and counts one.
pub fn Contest.withdraw(edit self, id: Str, root: RootNumber) {
  claim withdraws(old self, self, id)
  claim is_same_contest(old self, self) and dates_news(old self, self, root)

  for edit precinct in @precincts {
    if precinct.id == id { precinct.withdraw(root) }
  }
}

// Whether that precinct alone has changed, and only by the withdrawal of a report that it counted.
pub spec fn withdraws(was: Contest, now: Contest, id: Str) -> Bool {
  now.precincts.size == was.precincts.size and every at, before in was.precincts {
    after = now.precincts[at]
    if before.id != id or before.counted is none {
      after == before
    } else {
      is_withdrawn(before, after)
        and after.registered == before.registered
        and after.held == before.held
    }
  }
}

pub spec fn has_precinct(contest: Contest, id: Str) -> Bool {
  any precinct in contest.precincts { precinct.id == id }
}

// Whether each precinct has the same voters in every contest.
pub spec fn agree_on_voters(contests: [Contest]) -> Bool {
  every one in contests {
    every other in contests {
      every here in one.precincts {
        every there in other.precincts {
          here.id != there.id or here.registered == there.registered
        }
      }
    }
  }
}

// Returns a backup's contest with the figures that have been published since.
pub fn Contest.restored(self, shown: [Figures]) -> Contest {
  require shown.size == @precincts.size
  claim is_same_contest(self, result) and keeps_held(self, result)
  claim every at, precinct in result.precincts { has_figures(precinct, shown[at]) }

  precincts = List.filled_by(shown.size, at => @precincts[at].restored(shown[at]))
  Contest { ..self, precincts }
}

pub fn have_same_voters(contests: [Contest]) -> Bool {
  claim if result { agree_on_voters(contests) }

  var voters = Map<Str, Voters>()
  for done, contest in contests {
    for at, precinct in contest.precincts {
      invariant every earlier in contests[..done] { have_voters(earlier.precincts, voters) }
      invariant have_voters(contest.precincts[..at], voters)

      if voters.get_or_insert(precinct.id, precinct.registered) != precinct.registered {
        return false
      }
    }
  }

  true
}

spec fn have_voters(precincts: [Precinct], voters: Map<Str, Voters>) -> Bool {
  every precinct in precincts { voters.get(precinct.id) == precinct.registered }
}

// Whether the two differ in nothing but their precincts' reports and voters.
pub spec fn is_same_contest(was: Contest, now: Contest) -> Bool {
  now.name == was.name
    and now.covers == was.covers
    and now.candidates == was.candidates
    and now.precincts.size == was.precincts.size
    and every at, precinct in now.precincts { is_same_place(was.precincts[at], precinct) }
}

pub spec fn never_goes_back(was: Contest, now: Contest) -> Bool {
  now.precincts.size == was.precincts.size and every at, precinct in now.precincts {
    precincts.never_goes_back(was.precincts[at], precinct)
  }
}

pub spec fn only_advances(was: Contest, now: Contest) -> Bool {
  now.precincts.size == was.precincts.size
    and every at, precinct in now.precincts { precincts.only_advances(was.precincts[at], precinct) }
}

pub spec fn keeps_held(was: Contest, now: Contest) -> Bool {
  now.precincts.size == was.precincts.size
    and every at, precinct in now.precincts { precincts.keeps_held(was.precincts[at], precinct) }
}

// Whether readers would get the same counts and voters from the two.
pub spec fn has_no_news(was: Contest, now: Contest) -> Bool {
  now.precincts.size == was.precincts.size
    and every at, precinct in now.precincts { has_same_figures(was.precincts[at], precinct) }
}

// Whether just the precincts whose figures have changed are dated anew, with `root`.
pub spec fn dates_news(was: Contest, now: Contest, root: Int) -> Bool {
  now.precincts.size == was.precincts.size
    and every at, precinct in now.precincts { is_dated(was.precincts[at], precinct, root) }
}

// Nobody leads in a contest that isn't there yet.
pub spec fn leaders_of(contests: [Contest], race: Race) -> [Int] {
  at = contests.find_where(contest => contest.name == race.contest) else return []
  leaders_in(contests[at].precincts, race.area, contests[at].candidates.size)
}

pub spec fn has_race(contests: [Contest], race: Race) -> Bool {
  any contest in contests {
    contest.name == race.contest
      and any precinct in contest.precincts { is_in(precinct, race.area) }
  }
}

// Returns each race's leaders, by contest and then by area.
pub fn leaders_by_race(contests: [Contest]) -> Map<Race, List<Size>> {
  proved require contests.all_distinct(contest => contest.name)
  claim every race: Race { result.has(race) == has_race(contests, race) }
  claim every race: Race { (result.get(race) else []) == leaders_of(contests, race) }

  var found = Map<Race, List<Size>>()
  for done, contest in contests {
    invariant every race: Race { found.has(race) == has_race(contests[..done], race) }
    invariant every race, leaders in found { leaders == leaders_of(contests, race) }

    by_area = areas.leaders_by_area(contest.precincts, contest.candidates.size)
    for area, leaders in by_area {
      invariant every race: Race {
        found.has(race)
          == (has_race(contests[..done], race)
            or (race.contest == contest.name
              and by_area.has(race.area)
              and not _rest.has(race.area)))
      }

      found[Race { contest: contest.name, area }] = leaders
    }
  }

  prove every race: Race { found.has(race) or leaders_of(contests, race) == [] } by {
    if not found.has(race) { no_leaders(contests, race) }
  }

  found
}

proof fn no_leaders(contests: [Contest], race: Race) {
  require not has_race(contests, race)
  claim leaders_of(contests, race) == []
}

// Reports and corrections neither make a race nor end one.
pub proof fn same_races(was: [Contest], now: [Contest]) {
  require was.size == now.size and every at, contest in was { is_same_contest(contest, now[at]) }
  claim every race: Race { has_race(was, race) == has_race(now, race) }
  claim every race: Race { has_race(now, race) or leaders_of(now, race) == [] } by {
    if not has_race(now, race) { no_leaders(now, race) }
  }
}

pub proof fn same_leaders(was: [Contest], now: [Contest]) {
  require was.size == now.size and every at, contest in was {
    is_same_contest(contest, now[at]) and has_no_news(contest, now[at])
  }

  claim every race: Race { leaders_of(was, race) == leaders_of(now, race) } by {
    if was.find_where(contest => contest.name == race.contest) is some(at) {
      prove now.find_where(contest => contest.name == race.contest) == at
      prove every candidate in 0..was[at].candidates.size {
        areas.votes_in(was[at].precincts, race.area, candidate)
          == areas.votes_in(now[at].precincts, race.area, candidate)
      }
    }
  }
}
