// Helpers for the tests that run the real server on a simulated network, disk and clock.
import json
import server/scenarios { Reply, TestClient, anonymous, as_user }
import ./combination { Label }
import ./descriptions { describe }
import ./main
import ./order { Count, OrderedLine }
import ./packing_list { Quantity, Sheet }
import ./plan_routes { PlanReply }
import ./samples {
  buyer_json, four_to_six, garment, navy, navy_counts, navy_lines, nordic, plain_scheme, solid_tens,
}
import ./scheme { Scheme }

pub fn with_server(scene: fn()) {
  scenarios.run(main.main, settings: ["ADMIN_NAME=boss", "ADMIN_PASSWORD=boss password"], scene)
}

pub fn try_login(name: Str, password: Str) -> Reply {
  anonymous().post("/login", json.object().put("name", name).put("password", password).finish())
}

pub fn signed_in(name: Str) -> TestClient {
  as_user(name).with_login(try_login(name, "{name} password"))
}

pub fn post_person(by: TestClient, name: Str, role: Str) -> Reply {
  person = json.object().put("name", name).put("password", "{name} password").put("role", role)
  by.post("/people", person.finish())
}

pub fn hire(name: Str, role: Str) -> TestClient {
  expect post_person(signed_in("boss"), name, role).status() == 201
  signed_in(name)
}

pub fn order_json(reference: Str, lines: List<OrderedLine>) -> Text {
  json.object().put("reference", reference).put("lines", lines).finish()
}

// A merchandiser, a supervisor, and the paths of one buyer and their order.
pub data Factory { mita: TestClient, rafi: TestClient, buyer: Text, order: Text }

pub fn with_factory(scene: fn(Factory)) { with_order(nordic(), navy_lines(), scene) }

// The order's plan has 5 of A, and 2 solid cartons of M.
pub fn with_navy_order(scene: fn(Factory)) {
  with_order(plain_scheme([four_to_six, solid_tens]), navy(20, 50), scene)
}

pub fn with_order(scheme: Scheme, lines: List<OrderedLine>, scene: fn(Factory)) {
  with_server(() => {
    (mita, rafi) = (hire("mita", "merchandiser"), hire("rafi", "supervisor"))
    added = mita.post("/buyers", buyer_json("Nordic", json.encode(scheme)))
    buyer = "/buyers/{added.text_at("id")}"
    placed = mita.post("{buyer}/orders", order_json("PO-1", lines))
    scene(Factory { mita, rafi, buyer, order: "/orders/{placed.text_at("id")}" })
  })
}

// The same people, who now send this key with each request.
pub fn Factory.with_idempotency_key(self, key: Str) -> Factory {
  Factory {
    ..self,
    mita: @mita.with_header("idempotency-key", key),
    rafi: @rafi.with_header("idempotency-key", key),
  }
}

pub fn Factory.change_scheme(self, scheme: Scheme) {
  expect @mita.put(@buyer, buyer_json("Nordic", json.encode(scheme))).status() == 200
}

pub fn Factory.amend(self, lines: List<OrderedLine>, use_current_scheme: Bool = false) -> Reply {
  form = json.object().put("reference", "PO-1").put("lines", lines)
  @mita.put(@order, form.put("use_current_scheme", use_current_scheme).finish())
}

pub fn Factory.count(self, counts: List<Count>) -> Reply {
  @rafi.post("{@order}/counts", json.object().put("counts", counts).finish())
}

pub fn Factory.finish(self, pieces: Int, color: Label, size: Label) {
  expect @count([Count { combination: garment(color, size), pieces }]).status() == 200
}

// Enters a count of navy garments in each size.
pub fn Factory.enter(self, small: Int, medium: Int, large: Int) -> Reply {
  @count(navy_counts(small, medium, large))
}

// Reads the order, or a path under it, such as "/plan".
pub fn Factory.show(self, path: Str = "") -> Reply { @rafi.get("{@order}{path}") }

// One field of each of an order's lines.
pub fn column(order: Reply, field: Str) -> List<Int> {
  List.filled_by(order.int_at("lines.size"), at => order.int_at("lines.{at}.{field}"))
}

pub fn Factory.column(self, field: Str) -> List<Int> { column(@show(), field) }

// Describes each row with how many of its cartons are ready, as in "1 of 2 solid: 10 Navy M".
pub fn Factory.plan(self) -> List<Text> {
  rows = json.decode<PlanReply>(@show("/plan").body).rows
  rows.map(row => "{row.ready} of {row.cartons} {row.rule}: {describe(row.contents)}")
}

pub const interim = "?interim=true"

pub fn Factory.preview(self, query: Str = "") -> Reply { @show("/preview{query}") }
pub fn Factory.pack(self, query: Str = "") -> Reply { @rafi.post("{@order}/lists{query}", "") }

pub fn Factory.list(self, number: Int) -> Reply { @show("/lists/{number}") }
pub fn Factory.ship(self, number: Int) -> Reply { @rafi.post("{@order}/lists/{number}/ship", "") }

pub fn Factory.try_cancel(self, number: Int) -> Reply {
  @mita.post("{@order}/lists/{number}/cancel", "")
}

pub fn Factory.cancel(self, number: Int) { expect @try_cancel(number).status() == 200 }

pub fn Factory.restore(self, number: Int) -> Reply {
  @mita.post("{@order}/lists/{number}/restore", "")
}

pub fn expect_conflict(reply: Reply, code: Str) {
  expect reply.status() == 409 and reply.text_at("error") == code
  expect not reply.text_at("message").is_empty()
}

// All that the routes show of the order.
pub fn Factory.everything_shown(self) -> List<Text> {
  var paths: List<Text> = ["", "/plan", "/preview", "/preview{interim}", "/lists"]
  for number in 1..=@show("/lists").int_at("items.size") { paths.push("/lists/{number}") }
  paths.map(path => @show(path).body)
}

// The call gets a 409 with this code, and changes nothing.
pub fn Factory.expect_refused(self, code: Str, call: fn() -> Reply) {
  before = @everything_shown()
  expect_conflict(call(), code)
  expect @everything_shown() == before
}

// Describes each row of a list or a preview, as in "1-2 solid: 10 Navy M".
pub fn cartons_of(list: Reply) -> List<Text> {
  rows = json.decode<Sheet>(list.body).cartons
  rows.map(row => "{row.first}-{row.last} {row.rule}: {describe(row.contents)}")
}

pub fn suggested_by(list: Reply) -> List<Text> {
  needed = json.decode<Sheet>(list.body).next_assortments
  needed.map(each => "{each.rule}: {describe(each.missing)}")
}

pub fn leftovers_of(list: Reply) -> Text {
  leftovers = json.decode<Sheet>(list.body).leftovers
  describe(leftovers.map(each => Quantity { combination: each.combination, pieces: each.pieces }))
}
