import tasks
import server/scenarios
import ./shop { ids_in, with_shop }

test "a search finds every piece of a heat and no other, whatever the page size" with scenarios {
  with_shop(shop => {
    (first, other, second) = (shop.plate("H1", "9"), shop.plate("H10", "9"), shop.plate("h1", "9"))

    // The later plate is cut first, so its pieces are older than the first plate's.
    of_second = ids_in(shop.cut(second, "part 8, scrap 1"))
    of_first = ids_in(shop.cut(first, "remnant 5, part 4"))
    of_remnant = ids_in(shop.cut(of_first[0], "part 3, remnant 2"))
    of_other = ids_in(shop.cut(other, "part 9"))

    family = [first] + of_first + of_remnant
    for limit in 1..=9 {
      expect shop.all_pages("/pieces?heat=h1&limit={limit}") == family + [second] + of_second
      expect shop.all_pages("/plates/{first}/pieces?limit={limit}") == family
    }

    expect shop.all_pages("/pieces?heat=H10") == [other] + of_other
    expect shop.inspector.get("/pieces?heat=H").body == `{"pieces":[],"next":null}`
    expect shop.inspector.get("/pieces?heat=H10&limit=2").json_at("next") == "null"
  })
}

test "a search that can't be right is refused, and doesn't just find nothing" with scenarios {
  with_shop(shop => {
    for query in ["", "heat=", "heat=H1%20", "heat=H1&after=nothing", "heat=H1&limit=0"] {
      expect shop.inspector.get("/pieces?{query}").status() == 400
    }

    expect shop.inspector.get("/plates/nothing/pieces").status() == 404
  })
}

test "a plate's list refuses a cursor from another plate, which would skip its pieces"
    with scenarios {
  with_shop(shop => {
    (plate, later) = (shop.plate("H1", "9"), shop.plate("H1", "9"))
    expect shop.inspector.get("/plates/{plate}/pieces?after={later}").status() == 400
  })
}

test "a search refuses a cursor from another heat, which would skip its pieces" with scenarios {
  with_shop(shop => {
    for heat in ["H1", "H2", "H2"] { _ = shop.plate(heat, "9") }
    cursor = shop.inspector.get("/pieces?heat=H2&limit=1").text_at("next")
    expect shop.inspector.get("/pieces?heat=H1&after={cursor}").status() == 400
  })
}

test "a search goes on from a piece that has since left the heat" with scenarios {
  with_shop(shop => {
    (mistyped, plate) = (shop.plate("H1", "9"), shop.plate("H1", "9"))
    _ = shop.cut(mistyped, "part 9")
    expect shop.inspector.get("/pieces?heat=H1&limit=1").text_at("next") == mistyped

    expect shop.correct_heat(mistyped, "H2").status() == 200
    parts = ids_in(shop.cut(plate, "part 5, part 4"))
    expect ids_in(shop.inspector.get("/pieces?heat=H1&after={mistyped}")) == [plate] + parts
  })
}

test "a search finds each piece once while others cut and void" with scenarios {
  with_shop(shop => {
    (first, second) = (shop.plate("H1", "9"), shop.plate("H1", "9"))
    remnants = ids_in(shop.cut(first, "remnant 5, remnant 4"))
    mistake = shop.cut(second, "part 8, scrap 1")
    existing = [first] + remnants + [second] + ids_in(mistake)

    lists = simulate(only: [], () => tasks.map_index(4, i => match i {
      0 => shop.all_pages("/pieces?heat=H1&limit=1")
      1 => ids_in(shop.void_cut(mistake.text_at("id")))
      else => ids_in(shop.cut(remnants[i - 2], if i == 2 { "part 5" } else { "part 4" }))
    }))

    (found, added) = (lists[0], lists[2] + lists[3])
    expect lists[1] == ids_in(mistake) and added.size == 2
    expect found.filter(id => not added.has(id)) == existing
    expect Set.of(found).size == found.size
  })
}
