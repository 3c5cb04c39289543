// The lemmas that carry facts about a ledger's precincts over to their files.
part of tree

// The files that say they're in an area are those of the precincts that are in it.
proof fn same_members(
  files: [File],
  precincts: [Precinct],
  candidates: [Text],
  page: Page,
  area: AreaName,
) {
  require show_precincts(files, precincts, candidates)
  require is_named(page, area) and area.division is not :total
  claim show_precincts(
    files_in(page, files),
    precincts.filter(precinct => is_in(precinct, area)),
    candidates,
  )

  if files.size > 0 {
    same_members(files[..files.size - 1], precincts[..files.size - 1], candidates, page, area)
  }
}

proof fn sums_agree(page: Page, files: [File], precincts: [Precinct], candidates: [Text]) {
  require show_precincts(files, precincts, candidates), has_figures_of(page, precincts, candidates)
  claim adds_up(page, files)

  prove every at, candidate in candidates {
    files.sum(file => file.page.votes.get(candidate) else 0)
      == precincts.sum(precinct => votes_for(precinct, at))
  }

  reporting_agrees(files, precincts, candidates)
}

proof fn reporting_agrees(files: [File], precincts: [Precinct], candidates: [Text]) {
  require show_precincts(files, precincts, candidates)
  claim files.sum(file => file.page.reporting)
    == precincts.count(precinct => precinct.counted is not none)

  if files.size > 0 {
    reporting_agrees(files[..files.size - 1], precincts[..files.size - 1], candidates)
  }
}

proof fn has_file(
  files: [File],
  all: [Area],
  precincts: [Precinct],
  precinct: Precinct,
  area: AreaName,
) {
  require lists_each_once(all, precincts), precincts.has(precinct), is_in(precinct, area)
  require all.size == files.size + 1, all[0].name.division is :total, area.division is not :total
  require every at, file in files { is_named(file.page, all[at + 1].name) }
  claim any file in files { is_named(file.page, area) }
}

proof fn areas_cover(
  area_files: [File],
  all: [Area],
  files: [File],
  precincts: [Precinct],
  candidates: [Text],
) {
  require lists_each_once(all, precincts), show_precincts(files, precincts, candidates)
  require all.size == area_files.size + 1, all[0].name.division is :total
  require every at, file in area_files { is_named(file.page, all[at + 1].name) }
  claim every file in files { has_both_areas(file.page, area_files) }

  prove every at, file in files { has_both_areas(file.page, area_files) } by {
    precinct = precincts[at]
    has_file(area_files, all, precincts, precinct, AreaName {
      division: :county,
      id: precinct.county,
    })

    has_file(area_files, all, precincts, precinct, AreaName {
      division: :district,
      id: precinct.district,
    })
  }
}

spec fn all_look_the_same(was: [Precinct], now: [Precinct]) -> Bool {
  was.size == now.size and every at, precinct in was { looks_the_same(precinct, now[at]) }
}

proof fn same_page(a: Page, b: Page, was: [Precinct], now: [Precinct], candidates: [Text]) {
  require summarizes(a, was, candidates),
    summarizes(b, now, candidates),
    all_look_the_same(was, now)
  require a.kind == b.kind, a.id == b.id, a.parts == b.parts
  require a.county == b.county, a.district == b.district
  require a.revision == b.revision, a.withdrawn == b.withdrawn
  require a.contest == b.contest, a.covers == b.covers, a.contests == b.contests
  claim identical(a, b)

  maps_go_by_entries()
  prove every at in 0..candidates.size {
    was.sum(precinct => votes_for(precinct, at)) == now.sum(precinct => votes_for(precinct, at))
  }

  prove every candidate in candidates { a.votes.get(candidate) == b.votes.get(candidate) }
  prove a.votes.entry_list() == b.votes.entry_list()
  prove a.votes.values() == b.votes.values()
}

proof fn same_precinct_file(a: File, b: File, was: Precinct, now: Precinct, candidates: [Text]) {
  require shows_precinct(a.page, was, candidates), shows_precinct(b.page, now, candidates)
  require looks_the_same(was, now)
  require is_labeled(a.page, b.page.contest), is_labeled(b.page, a.page.contest)
  claim is_same_file(a, b)

  same_page(a.page, b.page, [was], [now], candidates)
}

proof fn same_precincts(area: AreaName, was: [Precinct], now: [Precinct]) {
  require is_untouched(area, was, now)
  claim all_look_the_same(
    was.filter(precinct => is_in(precinct, area)),
    now.filter(precinct => is_in(precinct, area)),
  )

  if was.size > 0 {
    same_precincts(area, was[..was.size - 1], now[..was.size - 1])
  }
}

proof fn same_links(
  a: [Link],
  b: [Link],
  earlier: [File],
  later: [File],
  was: [Precinct],
  now: [Precinct],
  candidates: [Text],
  label: Text?,
) {
  require are_links_to(a, earlier), show_precincts(earlier, was, candidates)
  require are_links_to(b, later), show_precincts(later, now, candidates)
  require all_look_the_same(was, now), are_labeled(earlier, label), are_labeled(later, label)
  claim a == b

  prove every at in 0..a.size { a[at] == b[at] } by {
    same_precinct_file(earlier[at], later[at], was[at], now[at], candidates)
  }
}

proof fn same_area_file(was: Contest, before: Branch, now: Contest, after: Branch, area: AreaName) {
  require shows_contest(before, was), shows_contest(after, now), was.candidates == now.candidates
  require was.name == now.name, is_untouched(area, was.precincts, now.precincts)
  claim every earlier in before.areas {
    every later in after.areas {
      if is_named(earlier.page, area) and is_named(later.page, area) {
        is_same_file(earlier, later)
      }
    }
  } by {
    candidates = was.candidates
    members_were = was.precincts.filter(precinct => is_in(precinct, area))
    members = now.precincts.filter(precinct => is_in(precinct, area))
    same_precincts(area, was.precincts, now.precincts)

    // Each of the two files links to the files of those members.
    same_members(before.precincts, was.precincts, candidates, earlier.page, area)

    // The same, later.
    same_members(after.precincts, now.precincts, candidates, later.page, area)
    prove was.label() == now.label()
    prove are_labeled(files_in(earlier.page, before.precincts), was.label())
    prove are_labeled(files_in(later.page, after.precincts), was.label())
    same_links(
      earlier.page.parts,
      later.page.parts,
      files_in(earlier.page, before.precincts),
      files_in(later.page, after.precincts),
      members_were,
      members,
      candidates,
      was.label(),
    )
    same_page(earlier.page, later.page, members_were, members, candidates)
  }
}
