// Interim lists, through the routes.
import tasks
import server/scenarios
import ./samples { daily_lines, daily_scheme, four_to_six, ordered, plain_scheme, size_ratio }
import ./scenes { cartons_of, column, leftovers_of, suggested_by, with_order }
import ./scheme { Scheme }

with scenarios

const interim = "?interim=true"

test "an interim list leaves the pieces that tomorrow's assortments need" {
  with_order(daily_scheme(), daily_lines("Navy"), factory => {
    factory.finish(25, "Navy", "M")
    expect cartons_of(factory.preview()) == ["1-2 solid: 10 Navy M", "3-3 mix: 5 Navy M"]
    refused = factory.pack(interim)
    expect refused.status() == 409 and refused.text_at("error") == "nothing_to_pack"
    expect suggested_by(factory.preview(interim)) == ["A: 4 Navy S"]

    factory.finish(9, "Navy", "S")
    factory.finish(17, "Navy", "M")
    first = factory.pack(interim)
    expect cartons_of(first) == ["1-2 A: 4 Navy S, 6 Navy M", "3-3 solid: 10 Navy M"]
    expect first.json_at("interim") == "true"
    expect leftovers_of(first) == "1 Navy S, 20 Navy M" and suggested_by(first) == ["A: 3 Navy S"]
    expect factory.plan()
      == ["0 of 3 A: 4 Navy S, 6 Navy M", "0 of 1 solid: 10 Navy M", "0 of 1 mix: 3 Navy M"]

    factory.finish(11, "Navy", "S")
    factory.finish(11, "Navy", "M")
    expect cartons_of(factory.pack(interim))
      == ["4-6 A: 4 Navy S, 6 Navy M", "7-7 solid: 10 Navy M", "8-8 mix: 3 Navy M"]
    expect factory.plan() == []
  })
}

test "the surplus waits for an ordinary list, and the plan follows a cancellation" {
  with_order(Scheme { ..daily_scheme(), over_percent: 10 }, daily_lines("Navy"), factory => {
    factory.finish(22, "Navy", "S")
    factory.finish(58, "Navy", "M")
    expect cartons_of(factory.pack(interim))
      == ["1-5 A: 4 Navy S, 6 Navy M", "6-7 solid: 10 Navy M", "8-8 mix: 3 Navy M"]
    expect factory.pack(interim).status() == 409

    closing = factory.pack()
    expect cartons_of(closing) == ["9-9 mix: 2 Navy S, 5 Navy M"]
    expect closing.json_at("interim") == "false"

    expect factory.mita.post("{factory.order}/lists/1/cancel", "").status() == 200
    expect factory.plan() == [
      "4 of 4 A: 4 Navy S, 6 Navy M",
      "2 of 2 solid: 10 Navy M",
      "1 of 1 mix: 2 Navy S, 4 Navy M",
    ]
  })
}

test "an assortment isn't suggested while an earlier row would be dealt its missing pieces" {
  scheme = plain_scheme([four_to_six, size_ratio("B", [(5, "M"), (5, "L")])])
  with_order(
    scheme,
    [ordered(8, "Navy", "S"), ordered(22, "Navy", "M"), ordered(10, "Navy", "L")],
    factory => {
      factory.finish(10, "Navy", "M")
      factory.finish(10, "Navy", "L")
      early = factory.preview(interim)
      expect cartons_of(early) == [] and suggested_by(early) == ["A: 4 Navy S"]

      factory.finish(5, "Navy", "M")
      later = factory.preview(interim)
      expect cartons_of(later) == [] and suggested_by(later) == ["B: 2 Navy M", "A: 4 Navy S"]

      factory.finish(2, "Navy", "M")
      expect cartons_of(factory.pack(interim)) == ["1-1 B: 5 Navy M, 5 Navy L"]
    },
  )
}

test "the plan follows an amendment, and a saved interim list doesn't" {
  with_order(daily_scheme(), daily_lines("Navy"), factory => {
    factory.finish(9, "Navy", "S")
    factory.finish(42, "Navy", "M")
    expect factory.pack(interim).status() == 201

    heavier = ordered(53, "Navy", "M", grams: 700)
    expect factory.amend([ordered(20, "Navy", "S"), heavier]).status() == 200
    expect factory.plan() == [
      "0 of 1 solid: 10 Navy S",
      "0 of 1 mix: 2 Navy S, 6 Navy M",
      "2 of 3 mix: 7 Navy M",
      "0 of 1 mix: 4 Navy M",
    ]
    expect suggested_by(factory.rafi.get("{factory.order}/lists/1")) == ["A: 3 Navy S"]
    refused = factory.rafi.post("{factory.order}/lists/1/ship", "")
    expect refused.status() == 409 and refused.text_at("error") == "unfit_cartons"
  })
}
