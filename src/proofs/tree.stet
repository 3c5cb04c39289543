// The lemmas that carry facts about a ledger's precincts over to their files.
part of tree

// The files that say they're in an area are those of the precincts that are in it.
proof fn same_members(
  files: [File],
  precincts: [Precinct],
  candidates: [Text],
  page: Page,
  area: AreaName,
) {
  require show_precincts(files, precincts, candidates)
  require is_named(page, area) and area.division is not :total
  claim show_precincts(
    files_in(page, files),
    precincts.filter(precinct => is_in(precinct, area)),
    candidates,
  )

  if files.size > 0 {
    same_members(files[..files.size - 1], precincts[..files.size - 1], candidates, page, area)
  }
}

proof fn sums_agree(page: Page, files: [File], precincts: [Precinct], candidates: [Text]) {
  require show_precincts(files, precincts, candidates), summarizes(page, precincts, candidates)
  claim adds_up(page, files)

  prove every at, candidate in candidates {
    files.sum(file => file.page.votes.get(candidate) else 0)
      == precincts.sum(precinct => votes_for(precinct, at))
  }
}

proof fn has_file(
  files: [File],
  all: [Area],
  precincts: [Precinct],
  precinct: Precinct,
  area: AreaName,
) {
  require lists_each_once(all, precincts), precincts.has(precinct), is_in(precinct, area)
  require all.size == files.size + 1, all[0].name.division is :total, area.division is not :total
  require every at, file in files { is_named(file.page, all[at + 1].name) }
  claim any file in files { is_named(file.page, area) }

  at = all.find_where(each => each.name == area) else return
  prove is_named(files[at - 1].page, area)
}

proof fn areas_cover(
  area_files: [File],
  all: [Area],
  files: [File],
  precincts: [Precinct],
  candidates: [Text],
) {
  require lists_each_once(all, precincts), show_precincts(files, precincts, candidates)
  require all.size == area_files.size + 1, all[0].name.division is :total
  require every at, file in area_files { is_named(file.page, all[at + 1].name) }
  claim every file in files { has_both_areas(file.page, area_files) }

  prove every at, file in files { has_both_areas(file.page, area_files) } by {
    precinct = precincts[at]
    has_file(area_files, all, precincts, precinct, AreaName {
      division: :county,
      id: precinct.county,
    })

    has_file(area_files, all, precincts, precinct, AreaName {
      division: :district,
      id: precinct.district,
    })
  }
}
