import json
import ./fixtures { at_teapot_island, at_two_palms_cay, day, log_met, set_no_fuss, voyage_of }

fn plain_card(member: MemberId, name: Str, since: Int) -> MemberCard {
  MemberCard {
    member,
    name,
    since: day(since),
    is_new: false,
    is_back: false,
    round_numbers: [],
    targets: [],
    moments: [],
  }
}

fn names(cards: [MemberCard]) -> List<Text> { cards.map(it => it.name) }

test "a card has its member's targets, as worded that day, and their moments" {
  expect of_leg(at_two_palms_cay(), 0) == [
    plain_card(0, "Ann", 0),
    plain_card(1, "Bo", 0),
    MemberCard {
      ..plain_card(2, "Dot", 0),
      targets: [
        Quote { day: day(7), words: "Get into the water" },
        Quote { day: day(14), words: "Walk two widths" },
      ],
      moments: [Quote { day: day(7), words: "Managed the steps" }],
    },
  ]
}

test "someone who was away has a card while they're on the list, and one who came always has" {
  var voyage = at_teapot_island()
  expect of_leg(voyage, 1)
    == [plain_card(0, "Ann", 0), plain_card(1, "Bo", 0), plain_card(2, "Dot", 0)]
  for id in [1, 2] { voyage.set_listed(id, false) }
  expect names(of_leg(voyage, 1)) == ["Ann", "Bo"]
  expect names(of_listed(voyage, of_leg(voyage, 1))) == ["Ann"]
}

test "a card has welcomes and milestones, with or without No fuss" {
  var voyage = at_two_palms_cay()
  for id in 0..4 { set_no_fuss(edit voyage, id, each(true, false)) }
  expect of_leg(voyage, 2) == [
    MemberCard { ..plain_card(0, "Ann", 0), round_numbers: [10] },
    MemberCard { ..plain_card(1, "Bo", 0), round_numbers: [10] },
    MemberCard { ..plain_card(2, "Dot", 0), is_back: true },
    MemberCard { ..plain_card(3, "Eve", 63), is_new: true },
  ]
}

test "lines of one kind go earliest first, in whatever order they were entered" {
  var voyage = voyage_of(["Ada"])
  for number in reverse 0..25 {
    voyage.revise_member(0, "Ada", "Target {number / 10}", false)
    log_met(edit voyage, number, [0])
    if number % 12 == 0 { voyage.set_moment(day(number), 0, "Moment {30 - number}") }
  }

  expect voyage.go_ashore(day(25))
  card = of_leg(voyage, 0)[0]
  expect card.round_numbers == [10, 25]
  expect card.targets.map(it => it.words) == ["Target 1", "Target 2"]
  expect card.moments.map(it => it.words) == ["Moment 30", "Moment 18", "Moment 6"]
}

test "cards are in the order of Aboard, and follow a change of name" {
  var voyage = voyage_of(["Renée", "frank", "Renee", "Émile", "Ada"])
  for number in [0, 7] { log_met(edit voyage, number, [4, 3, 2, 1, 0]) }
  expect voyage.go_ashore(day(7))
  voyage.revise_member(4, "Zoe", "Float", false)
  expect names(of_leg(voyage, 0)) == ["Émile", "frank", "Renée", "Renee", "Zoe"]
  expect names(of_leg(voyage, 0)) == postcard.of_leg(voyage, 0).mentions.map(it => it.name)
}

// Earlier versions put every missed session on the leg being sailed.
test "a first session that's on a later leg gives a card only if it's before the postmark" {
  (number, wanted): (Int, List<Text>) = each((6, ["Ada", "Bert"]), (8, ["Ada"]))
  var voyage = voyage_of(["Ada"])
  for held in [0, 7] { log_met(edit voyage, held, [0]) }
  expect voyage.go_ashore(day(7))
  voyage.add_member("Bert", "Float")
  log_met(edit voyage, number, [1])
  expect names(of_leg(voyage, 0)) == wanted and not of_leg(voyage, 0).any(it => it.is_new)
}

test "a blank moment in an edited backup isn't put on a card" {
  backup = json.encode(at_teapot_island()).replace("Managed the steps", each("", "  "))
  expect of_leg(json.decode<Voyage>(backup), 0)[2].moments == []
}
