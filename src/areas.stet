// Adds precincts up into areas. Each precinct is in three: its county, its district and the total.
import ./precincts { Precinct }

pub type Division = total | county | district

// A county and a district may have the same id.
pub data AreaName { division: Division, id: Text }

pub data Area { name: AreaName, precincts: List<Precinct>, votes: List<Int> }

const total_id = "all"

pub fn AreaName.text(self) -> Text {
  if @division is :total { "total" } else { "{@division.name} {@id}" }
}

fn area_id(precinct: Precinct, division: Division) -> Text {
  match division {
    :total => total_id
    :county => precinct.county
    :district => precinct.district
  }
}

// The next two functions word the rule for the claims, and share nothing with the code.
spec fn is_in(precinct: Precinct, name: AreaName) -> Bool {
  name.division is :total
    or (name.division is :county and name.id == precinct.county)
    or (name.division is :district and name.id == precinct.district)
}

spec fn votes_for(precinct: Precinct, candidate: Int) -> Int {
  report = precinct.counted else return 0
  report.votes.get(candidate) else 0
}

// Returns each candidate's counted votes in these precincts.
pub fn add_up(precincts: [Precinct], candidate_count: Size) -> List<Int> {
  claim result.size == candidate_count
  claim every candidate, votes in result {
    votes == precincts.sum(precinct => votes_for(precinct, candidate))
  }

  List.filled_by(candidate_count, candidate => {
    var votes = 0
    for precinct in precincts {
      if precinct.counted is some(report) { votes += report.votes[candidate] }
    }

    votes
  })
}

// Returns the areas of one division, in the order of their first precincts.
pub fn divide(precincts: [Precinct], division: Division, candidate_count: Size) -> List<Area> {
  // Each area has just the precincts that are in it, and their votes.
  claim every area in result {
    area.precincts == precincts.filter(precinct => is_in(precinct, area.name))
  }

  claim every area in result {
    area.votes.size == candidate_count and every candidate, votes in area.votes {
      votes == area.precincts.sum(precinct => votes_for(precinct, candidate))
    }
  }

  // No vote is lost or counted twice, whichever way the precincts are divided.
  claim every candidate in 0..candidate_count {
    result.sum(area => area.votes.get(candidate) else 0)
      == precincts.sum(precinct => votes_for(precinct, candidate))
  }

  groups = precincts.group_by(precinct => area_id(precinct, division))
  prove every candidate in 0..candidate_count {
    groups.entry_list().sum(group => group.value.sum(precinct => votes_for(precinct, candidate)))
      == precincts.sum(precinct => votes_for(precinct, candidate))
  } by {
    sum_by_groups(
      precincts,
      precinct => area_id(precinct, division),
      groups,
      precinct => votes_for(precinct, candidate),
    )
  }

  groups.entry_list().map(group => Area {
    name: AreaName { division, id: group.key },
    precincts: group.value,
    votes: add_up(group.value, candidate_count),
  })
}

// Returns the candidates who have the most votes: several in a tie, and none before the first vote.
pub fn leaders(votes: [Int]) -> List<Size> {
  claim every candidate, count in votes {
    result.has(candidate) == (count > 0 and every other in votes { other <= count })
  }

  most = votes.max() else return []
  var found = List<Size>()
  for candidate, count in votes {
    if count > 0 and count == most { found.push(candidate) }
  }

  found
}
