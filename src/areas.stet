// Adds precincts up into areas. Each precinct is in three: its county, its district and the total.
import ./precincts { Precinct }

pub type Division = total | county | district

// A county and a district may have the same id.
pub data AreaName { division: Division, id: Text }

pub data Area { name: AreaName, precincts: List<Precinct>, votes: List<Int> }

const total_id = "all"

pub fn total() -> AreaName { AreaName { division: :total, id: total_id } }

pub fn AreaName.text(self) -> Text {
  if @division is :total { "total" } else { "{@division.name} {@id}" }
}

// Returns the area as a contest's `covers` gives it.
pub fn AreaName.as_covers(self) -> Text {
  if @division is :total { total_id } else { @text() }
}

pub fn AreaName.from_covers(covers: Str) -> AreaName? {
  match covers.cut(' ') {
    ("all", none) => total()
    ("county", some(id)) => AreaName { division: :county, id }
    ("district", some(id)) => AreaName { division: :district, id }
    else => none
  }
}

fn area_id(precinct: Precinct, division: Division) -> Text {
  match division {
    :total => total_id
    :county => precinct.county
    :district => precinct.district
  }
}

pub fn AreaName.has(self, precinct: Precinct) -> Bool {
  claim result == is_in(precinct, self)

  area_id(precinct, @division) == @id
}

// The spec functions word the rules for the claims, and share nothing with the code.
pub spec fn is_in(precinct: Precinct, name: AreaName) -> Bool {
  (name.division is :total and name.id == "all")
    or (name.division is :county and name.id == precinct.county)
    or (name.division is :district and name.id == precinct.district)
}

pub spec fn votes_for(precinct: Precinct, candidate: Int) -> Int {
  report = precinct.counted else return 0
  report.votes.get(candidate) else 0
}

pub spec fn votes_in(precincts: [Precinct], name: AreaName, candidate: Int) -> Int {
  precincts
    .filter(precinct => is_in(precinct, name))
    .sum(precinct => votes_for(precinct, candidate))
}

// Those who have some votes, and no fewer than anyone else.
pub spec fn foremost(votes: [Int]) -> [Int] {
  range_list(0, votes.size)
    .filter(at => votes[at] > 0 and every other in votes { other <= votes[at] })
}

pub spec fn leaders_in(precincts: [Precinct], name: AreaName, candidate_count: Int) -> [Int] {
  foremost(range_list(0, candidate_count).map(candidate => votes_in(precincts, name, candidate)))
}

// Whether the area has just the precincts that are in it, and the sum of their votes.
pub spec fn is_drawn_from(area: Area, precincts: [Precinct], candidate_count: Int) -> Bool {
  area.precincts == precincts.filter(precinct => is_in(precinct, area.name))
    and area.precincts.size > 0
    and area.votes.size == candidate_count
    and every candidate, votes in area.votes {
      votes == area.precincts.sum(precinct => votes_for(precinct, candidate))
    }
}

// Whether each area that has one of the precincts is listed, and just once.
pub spec fn lists_each_once(areas: [Area], precincts: [Precinct]) -> Bool {
  areas.all_distinct(area => area.name) and every precinct in precincts {
    every name: AreaName {
      if is_in(precinct, name) {
        any area in areas { area.name == name }
      }
    }
  }
}

// Returns each candidate's counted votes in these precincts.
pub fn add_up(precincts: [Precinct], candidate_count: Size) -> List<Int> {
  claim result.size == candidate_count
  claim every candidate, votes in result {
    votes == precincts.sum(precinct => votes_for(precinct, candidate))
  }

  List.filled_by(candidate_count, candidate => {
    var votes = 0
    for precinct in precincts {
      if precinct.counted is some(report) { votes += report.votes[candidate] }
    }

    votes
  })
}

// Returns the areas of one division, in the order of their first precincts.
fn divide(precincts: [Precinct], division: Division, candidate_count: Size) -> List<Area> {
  claim every area in result {
    area.name.division == division and is_drawn_from(area, precincts, candidate_count)
  }

  claim result.all_distinct(area => area.name)
  claim every precinct in precincts {
    any area in result { is_in(precinct, area.name) }
  }

  // No vote is lost or counted twice, whichever way the precincts are divided.
  claim every candidate in 0..candidate_count {
    result.sum(area => area.votes.get(candidate) else 0)
      == precincts.sum(precinct => votes_for(precinct, candidate))
  }

  groups = precincts.group_by(precinct => area_id(precinct, division))
  prove every candidate in 0..candidate_count {
    groups.entry_list().sum(group => group.value.sum(precinct => votes_for(precinct, candidate)))
      == precincts.sum(precinct => votes_for(precinct, candidate))
  } by {
    sum_by_groups(
      precincts,
      precinct => area_id(precinct, division),
      groups,
      precinct => votes_for(precinct, candidate),
    )
  }

  groups.entry_list().map(group => Area {
    name: AreaName { division, id: group.key },
    precincts: group.value,
    votes: add_up(group.value, candidate_count),
  })
}

// Returns the total, then the counties and then the districts.
pub fn all_of(precincts: [Precinct], candidate_count: Size) -> List<Area> {
  claim every area in result { is_drawn_from(area, precincts, candidate_count) }
  claim lists_each_once(result, precincts)
  claim every at, area in result { (area.name.division is :total) == (at == 0) }

  whole = divide(precincts, :total, candidate_count)
  counties = divide(precincts, :county, candidate_count)
  districts = divide(precincts, :district, candidate_count)
  whole + counties + districts
}

// Returns the candidates who have the most votes: several in a tie, and none before the first vote.
pub fn leaders(votes: [Int]) -> List<Size> {
  claim every candidate, count in votes {
    result.has(candidate) == (count > 0 and every other in votes { other <= count })
  }

  claim result == foremost(votes)

  most = votes.max() else return []
  var found = List<Size>()
  for candidate, count in votes {
    if count > 0 and count == most { found.push(candidate) }
  }

  found
}

// Returns each area's leaders, in the order of `all_of`.
pub fn leaders_by_area(precincts: [Precinct], candidate_count: Size) -> Map<AreaName, List<Size>> {
  claim every name: AreaName {
    result.has(name) == any precinct in precincts { is_in(precinct, name) }
  }

  claim every name, found in result { found == leaders_in(precincts, name, candidate_count) }

  Map.of(all_of(precincts, candidate_count), area => (area.name, leaders(area.votes)))
}
