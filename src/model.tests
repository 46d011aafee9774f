// Runs generated days of work against the server and against a plain model of the shop. The model
// copies a heat and certificates onto every piece, where the server looks them up on the plate.
import server/scenarios { kill, start }
import ./shop { Shop, all_pages, ids_in, with_shop }

// With so few values, steps often meet the same piece or heat.
type Heat = h1 | h2
type Kind = part | remnant | scrap
type Pick = Int where 0 <= it <= 11
type Kilos = Int where 1 <= it <= 6

// A cut makes a piece of `kind` and `kilos`, and a remnant of whatever is left.
type Step =
  | register(heat: Heat, kilos: Kilos)
  | cut(parent: Pick, kind: Kind, kilos: Kilos)
  | certify(plate: Pick, heat: Heat)
  | withdraw(plate: Pick)
  | void_cut(parent: Pick)
  | void_plate(plate: Pick)
  | correct_heat(plate: Pick, heat: Heat)

data Item {
  id: Text,
  ancestors: List<Text> = [],  // from the plate down
  kind: Text,
  kilos: Int,
  heat: Heat,
  certificates: List<Text> = [],
  cut_id: Text? = none,
  is_void: Bool = false,
}

fn Item.is_from(self, plate_id: Str) -> Bool { @id == plate_id or @ancestors.first() == plate_id }
fn Item.is_whole(self) -> Bool { @cut_id is none and not @is_void }
fn Item.is_child_of(self, parent: Item) -> Bool { @ancestors.last() == parent.id and not @is_void }

type Model { items: List<Item> = [] }

// Picks count back from the newest, so that remnants are often cut again.
fn pick(items: [Item], n: Pick) -> Item { items[items.size - 1 - n % items.size] }

fn Model.plate(self, n: Pick) -> Item { pick(@items.filter(item => item.kind == "plate"), n) }

fn Model.change(edit self, applies: fn(Item) -> Bool, make_edit: fn(edit Item)) {
  for edit item in @items {
    if applies(item) { make_edit(edit item) }
  }
}

// Expects the server to have accepted a step if and only if the model does.
fn accepted(reply: scenarios.Reply, is_allowed: Bool) -> Bool {
  expect if is_allowed { reply.status() is 200 | 201 } else { reply.status() is 409 | 422 }
  is_allowed
}

fn Model.cut(edit self, shop: Shop, parent: Item, kind: Kind, kilos: Kilos) {
  var outputs: List<(Text, Int)> = [(kind.name, kilos)]
  if kilos < parent.kilos { outputs.push(("remnant", parent.kilos - kilos)) }

  reply = shop.cut(parent.id, outputs.map(((name, kg)) => "{name} {kg}").join(", "))
  can_be_cut = parent.is_whole() and parent.kind is "plate" | "remnant"
  if not accepted(reply, can_be_cut and kilos <= parent.kilos) { return }

  @change(item => item.id == parent.id, item => { item.cut_id = reply.text_at("id") })
  for i, id in ids_in(reply) {
    ancestors = parent.ancestors + [parent.id]
    @items.push(Item { ..parent, id, ancestors, kind: outputs[i].0, kilos: outputs[i].1 })
  }
}

fn Model.run(edit self, shop: Shop, step: Step) {
  match step {
    :register(heat, kilos) => {
      id = shop.plate(heat.name, "{kilos * 3}")
      @items.push(Item { id, kind: "plate", kilos: kilos * 3, heat })
    }
    :cut(n, kind, kilos) => @cut(shop, pick(@items, n), kind, kilos)
    :certify(n, heat) => {
      plate = @plate(n)
      reply = shop.certify(plate.id, heat.name, "MC")
      if not accepted(reply, not plate.is_void and heat == plate.heat) { return }
      @change(item => item.is_from(plate.id), item => item.certificates.push(reply.text_at("id")))
    }
    :withdraw(n) => {
      plate = @plate(n)
      id = plate.certificates.first() else return
      expect shop.withdraw(plate.id, id).status() == 200
      @change(
        item => item.is_from(plate.id),
        item => item.certificates.retain(other => other != id),
      )
    }
    :void_cut(n) => {
      used = @items.filter(item => item.cut_id is not none)
      if used.is_empty() { return }
      parent = pick(used, n)
      is_latest = @items.all(item => not item.is_child_of(parent) or item.is_whole())
      if not accepted(shop.void_cut(parent.cut_id else panic("it was cut")), is_latest) { return }
      @change(item => item.is_child_of(parent), item => { item.is_void = true })
      @change(item => item.id == parent.id, item => { item.cut_id = none })
    }
    :void_plate(n) => {
      plate = @plate(n)
      if not accepted(shop.void_plate(plate.id), plate.is_whole()) { return }
      @change(item => item.id == plate.id, item => { item.is_void = true })
    }
    :correct_heat(n, heat) => {
      plate = @plate(n)
      is_allowed = not plate.is_void and heat != plate.heat and plate.certificates.is_empty()
      if not accepted(shop.correct_heat(plate.id, heat.name), is_allowed) { return }
      @change(item => item.is_from(plate.id), item => { item.heat = heat })
    }
  }
}

fn Model.expect_same(self, shop: Shop) {
  for heat in Heat.all {
    expected = @items.filter(item => item.heat == heat).map(item => item.id)
    expect all_pages(shop.inspector, "/pieces?heat={heat.name}&limit=3").sorted()
      == expected.sorted()
  }

  for item in @items {
    shown = shop.inspector.get("/pieces/{item.id}")
    expect shown.text_at("heat") == item.heat.name.upper_ascii()
      and shown.text_at("kind") == item.kind
    expect shown.json_at("weight_kg") == "{item.kilos}.000"
    expect shown.text_at("status")
      == if item.is_void { "voided" } else if item.is_whole() { "uncut" } else { "cut" }
    expect List.filled_by(
      shown.int_at("certificates.size"),
      i => shown.text_at("certificates.{i}.id"),
    ) == item.certificates

    traced = shop.inspector.get("/pieces/{item.id}/trace")
    expect List.filled_by(
      traced.int_at("lineage.size"),
      i => traced.text_at("lineage.{i}.piece.id"),
    ) == item.ancestors + [item.id]
  }
}

type Day = List<Step> where it.size <= 40

test "the server agrees with a plain model, after a restart too" (steps: Day) with scenarios {
  set_time_limit(5m)
  with_shop(shop => {
    var model = Model {}
    for step in [Step.register(:h1, 6), Step.cut(0, :remnant, 6)] { model.run(shop, step) }
    for step in steps { model.run(shop, step) }
    model.expect_same(shop)

    kill()
    start([])
    model.expect_same(shop)
  })
}
