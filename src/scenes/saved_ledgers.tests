// Reading the ledger's file, when it's damaged or an earlier release saved it.
import codec
import server/scenarios { remove_file, run_command, write_file }
import ./helpers { failure, ledger_of, output_of, submit_rows, with_site }
import ./reader { published_totals, published_votes, roots }

test "a missing or damaged ledger is never taken for an empty one" with scenarios {
  with_site(() => {
    write_file("site/ledger", "scribbles")
    expect submit_rows(["a1,1,5,6"]) == failure("site/ledger is damaged")
    remove_file("site/ledger")
    expect submit_rows(["a1,1,5,6"]) == failure("site has no ledger, so it isn't a site")
  })
}

test "a count that's damaged in the ledger isn't published" with scenarios {
  with_site(() => {
    _ = submit_rows(["a1,1,5,6"])
    var saved = ledger_of("site")
    saved[saved.find_bytes([5, 6]) else panic("the votes are side by side")] = 7
    write_file("site/ledger", saved)
    ended = submit_rows(["b1,1,0,0"])
    expect published_votes("all") == [5, 6]
    expect ended == failure("site/ledger is damaged")
  })
}

test "a ledger is refused, whichever of its bytes is damaged" with scenarios {
  with_site(() => {
    _ = submit_rows(["a1,1,5,6", "b2,4,50,51"])
    saved = ledger_of("site")
    for at in 0..saved.size {
      var damaged = copy saved
      damaged[at] ^= u8(1) << (at % 8)
      write_file("site/ledger", damaged)
      expect run_command("status site") == failure("site/ledger is damaged")
    }
  })
}

// The first release saved this ledger, and published it under this name. A later one has to render
// the same files, or the first report after an upgrade would rewrite the whole tree.
const first_release_root = "roots/3-13e56e4bc3f2e70a023327a1037b6668.json"

const first_release_ledger =
  "853128b82e3d9313a07fcc624341646142426f03a305b82ea766766b4bba7bc70241000382d85d62e6454e6f"
    + "727468c0e915400341010482d85d62e643616c6cc02d9641000341010582d85d62e6454164616d73c0089b41"
    + "00a407e9153f22c95cd85d8889089b0fa0454e6f7274680282c5498eb9420a05014261311864454164616d73"
    + "e045536f7574680382c5498eb9420006024261321864454164616d73e0454e6f72746801e042623118644542"
    + "726f776ee045536f75746801e042623218644542726f776e82c5498eb94232330406"

test "the first release's ledger gives the same tree, held reports and changes" with scenarios {
  with_site(() => {
    write_file("site/ledger", codec.from_hex(first_release_ledger) else panic("it's hex"))
    expect output_of("recover site").lines()[1..] == [
      "root 3 is published",
      "2 of 4 precincts: Ada 10, Bo 11",
      "held: b2 revision 4 has Ada 50, Bo 51, but only 100 are registered",
      "change 3: district North, root 2: no votes -> Ada",
      "change 4: total, root 3: Ada -> Bo",
      "change 5: county Adams, root 3: Ada -> Bo",
    ]

    expect roots().last() == first_release_root
    expect submit_rows(["a1,2,12,5"]).stdout.contains("change 7: total, root 4: Bo -> Ada")
  })
}

// The last release to have just one contest saved this one.
const one_contest_root = "roots/2-f67e82f0ed1b216afb72be45959886d4.json"

const one_contest_ledger =
  "746f74616c73206c65646765720a8c1bf698853128b82e3d9313a07fcc624341646142426f02a105b82ea766"
    + "766b4bba7bc70241010282d85d62e6454164616d73c0089b40a4080000e9153f22c95cd85d8889089b0fa002"
    + "454e6f7274680282c5498eb9420506014261311864454164616d73600245536f75746801e042613218644541"
    + "64616d736002454e6f72746801e042623118644542726f776e600245536f75746801e042623218644542726f"
    + "776ea202c5498eb942323304423c330503"

test "a ledger with one contest gives the same tree, held reports and changes" with scenarios {
  with_site(() => {
    write_file("site/ledger", codec.from_hex(one_contest_ledger) else panic("it's hex"))
    expect output_of("recover site").lines()[1..] == [
      "root 2 is published",
      "1 of 4 precincts: Ada 5, Bo 6",
      "held: b2 revision 4 has Ada 50, Bo 51, but only 100 are registered",
      "held: b2 revision 5 has Ada 60, Bo 51, but only 100 are registered",
      "change 2: county Adams, root 2: no votes -> Bo",
    ]

    expect roots().last() == one_contest_root
    expect submit_rows(["a1,2,12,5"]).stdout.contains("change 4: total, root 3: Bo -> Ada")
  })
}

// The last release to have no withdrawals saved this one.
const no_withdrawals_root = "roots/3-4af40817d4d466ea8ab8bb3f256fe442.json"

const no_withdrawals_ledger =
  "746f74616c73206c65646765720a47661ab1850000b82e3d937fcc73fe02036003a2043128df3013a037c962"
    + "4341646142426f446d61696ea4080000e9153f22c95cd85d8889089b0fa002454e6f72746801e04261311864"
    + "454164616d73600245536f75746801e04261321864454164616d736002454e6f72746801e042623118644542"
    + "726f776e600245536f75746801e042623218644542726f776e6082d85d62e643616c6cc02d96624359657342"
    + "4e6f446c657679a2080000e9153f22c95cd85d8889089b0fa002454e6f7274680382c5498eb9420506014261"
    + "311864454164616d73600245536f75746802e04261321864454164616d736082d85d62e6454164616d73c008"
    + "9b"

test "a ledger from before withdrawals gives the same tree, and its report can be withdrawn"
    with scenarios {
  with_site(() => {
    write_file("site/ledger", codec.from_hex(no_withdrawals_ledger) else panic("it's hex"))
    _ = output_of("recover site")
    expect roots().last() == no_withdrawals_root
    expect output_of("withdraw site a1").starts_with("[levy] a1 revision 1: withdrawn\n")
    expect published_totals() == ["main [0, 0]", "levy [0, 0]"]
  })
}
