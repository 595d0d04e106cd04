import server/scenarios
import ./samples { daily_lines, daily_scheme, four_to_six, plain_scheme, solid_tens }
import ./scenes { with_order }
import ./scheme { Scheme }

with scenarios

test "the plan has the cartons for all that's ordered, before anything is finished" {
  with_order(daily_scheme(), daily_lines("Navy"), factory => {
    expect factory.plan()
      == ["0 of 5 A: 4 Navy S, 6 Navy M", "0 of 2 solid: 10 Navy M", "0 of 1 mix: 3 Navy M"]

    shown = factory.show("/plan")
    expect shown.json_at("rows.1")
      == `{"rule":"solid","contents":[{"combination":{"color":"Navy","size":"M"},"pieces":10}],`
        + `"cartons":2,"ready":0}`
    expect shown.json_at("unplanned") == "[]"
    expect factory.rafi.get("/orders/unknown/plan").status() == 404
  })
}

test "pieces that no rule would pack are unplanned" {
  with_order(plain_scheme([four_to_six, solid_tens]), daily_lines("Navy"), factory => {
    expect factory.show("/plan").json_at("unplanned")
      == `[{"combination":{"color":"Navy","size":"M"},"pieces":3}]`
  })
}

test "a row holds the pieces that it's dealt, even if they fill no carton" {
  with_order(daily_scheme(), daily_lines("Navy"), factory => {
    factory.finish(25, "Navy", "M")
    expect factory.plan()
      == ["0 of 5 A: 4 Navy S, 6 Navy M", "0 of 2 solid: 10 Navy M", "0 of 1 mix: 3 Navy M"]

    factory.finish(9, "Navy", "S")
    factory.finish(17, "Navy", "M")
    expect factory.plan()
      == ["2 of 5 A: 4 Navy S, 6 Navy M", "1 of 2 solid: 10 Navy M", "0 of 1 mix: 3 Navy M"]
  })
}

test "nothing is planned for a line that's packed beyond what was ordered" {
  with_order(Scheme { ..daily_scheme(), over_percent: 10 }, daily_lines("Navy"), factory => {
    factory.finish(58, "Navy", "M")
    expect factory.pack().int_at("totals.pieces") == 58
    expect factory.plan() == ["0 of 2 solid: 10 Navy S"]
    expect factory.show("/plan").json_at("unplanned") == "[]"
  })
}
