import server/scenarios
import ./shop { with_shop }

test "a part is traced through each cut to its plate" with scenarios {
  with_shop(shop => {
    _ = shop.plate("H0", "100")
    plate = shop.plate("H1", "100")
    first = shop.cut(plate, "remnant 60, remnant 40")
    remnant = first.text_at("pieces.1.id")
    _ = shop.cut(first.text_at("pieces.0.id"), "part 60")
    second = shop.cut(remnant, "scrap 1, part 39")
    part = second.text_at("pieces.1.id")

    traced = shop.inspector.get("/pieces/{part}/trace")
    expect traced.int_at("lineage.size") == 3
    for i, id in [plate, remnant, part] {
      expect traced.text_at("lineage.{i}.piece.id") == id
      expect traced.text_at("lineage.{i}.piece.heat") == "H1"
      expect traced.text_at("lineage.{i}.recorded.by") == if i == 0 { "cleo" } else { "otto" }
    }

    used = shop.operator.get("/pieces/{remnant}")
    expect used.text_at("status") == "cut" and used.text_at("made_by_cut") == first.text_at("id")
    expect used.text_at("used_by_cut") == second.text_at("id")
    expect shop.inspector.get("/pieces/{plate}/trace").int_at("lineage.size") == 1
    expect shop.inspector.get("/pieces/nothing/trace").status() == 404
    expect shop.inspector.get("/pieces/nothing").status() == 404
  })
}
