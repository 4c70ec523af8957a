import random
import ./dangers { dangers, worst_excess }
import ./game { game_on, game_with, with_purse }
import ./notation { plan, written }
import ./record { Record, advised_spring, advised_until }
import ./variety { choose_plan, numbered_works }
import ./water { lake_of }
import ./weather { Climate, Week, dry_drizzle_of, parched, storm_of, sunny }
import ./works { Works }

fn play_by_advice(climate: Climate, seed: Int) -> Game {
  var game = Game(climate, seed)
  while not game.is_over() { game.end_week(advise(game)) }
  game
}

test "the advice makes room for the most that a storm could bring, and doesn't peek" {
  advised = [5, 7].map(rain => {
    advise(game_with("As 3s 5s 7h 9h Jd Kc 8s", weeks: [sunny, storm_of(rain), sunny]))
  })

  expect advised[0].gates.size >= 3 and advised[0] == advised[1]
}

test "the advice sends a pair to Alderford in time for a dry week" {
  advised = advise(game_with("As Ah 5s 9c", weeks: [sunny, parched]))
  expect written(advised.cards_at(:pairs)) == "As Ah"
}

test "the advice holds back a pair that would meet a run at Alderford" {
  var game = game_with("2s 3h 4c Ks Kh")
  game.end_week(plan(runs: "2s 3h 4c"))
  expect advise(game).cards_at(:pairs).is_empty()
}

test "the advice doesn't sit on the pair that would save the last heart" {
  var game = game_with("2c 4h 4d 6d 10h Kd", weeks: [parched, parched, dry_drizzle_of(2), parched])
  game.end_week(plan())
  expect game.hearts() == 2

  // This week's thirst can't be helped, and next week's would end the year.
  expect written(advise(game).cards_at(:pairs)) == "4h 4d"
}

test "the advice splits a pair between two runs, if nothing else would last out the dry weeks" {
  game = with_purse(game_with("9d 10d Js Jh Qd Kc", weeks: List.filled(4, parched)), hearts: 2)
  expect written(advise(game).cards_at(:runs)) == "Js Qd Kc"
}

test "the advice risks an overflow before it gives up the last heart" {
  var game =
    game_with("2s 3h 4c Ks Kh 6d 8c 10s Qd Ah 3c", weeks: [parched, parched, sunny, storm_of(5)])

  game.end_week(plan())
  game.end_week(plan(runs: "2s 3h 4c"))
  expect (game.hearts(), game.lake().size) == (1, 8)

  // Only the kings could make the lake safe, and they'd meet the run at Alderford.
  advised = advise(game)
  expect advised.cards_at(:pairs).is_empty() and advised.cards_at(:suit).size == 2
}

test "the advice sends three pairs at once if anything less would lose the year" {
  var water = lake_of("As Ah 4c 4d 7s 7h 8c 8d Jc Js Kd Kh 2s 3s 4s 5s 2h 3h 4h 5h")
  water.flow(plan(runs: "2s 3s 4s 5s"))
  water.flow(plan(runs: "2h 3h 4h 5h"))

  // Five cards have to go. Any pair costs two floods, and any suit beside it would cost a third.
  game = game_on(water, [sunny, storm_of(5)])
  advised = advise(game)
  expect advised.cards_at(:pairs).size == 6 and advised.gates.size == 6
}

test "the advice lets a pair meet a run at Alderford once a levee has made room" {
  var game = game_with("2s 3h 4c Ks Kh", weeks: [sunny, sunny], works: Works { alderford_levee: 1 })
  game.end_week(plan(runs: "2s 3h 4c"))
  expect written(advise(game).cards_at(:pairs)) == "Ks Kh"
}

test "the advice keeps what a raised dam can hold, and sends what Saltmouth's levees can take" {
  weeks: List<Week> = [sunny, storm_of(5), sunny]
  expect advise(game_with("As 3s 5s 7h 9h Jd Kc", weeks: weeks, works: Works { dam: 2 })) == plan()

  works = Works { saltmouth_levee: 2, has_marsh_mill: true }
  last_week = game_with("As 2s 4s 5s 7s 8s 10s Js", weeks: [sunny], works: works)
  expect written(advise(last_week).cards_at(:suit)) == "2s 4s 5s 7s 8s 10s Js"
}

// README.md gives these two limits.
test "the advice can risk an overflow that it would avoid after amends" {
  var game = advised_until(advised_spring(111, 1), 8).replay()
  expect worst_excess(game, advise(game)) == 1
  game.make_amends()
  expect worst_excess(game, advise(game)) <= 0
}

test "the advice can risk an overflow that four pairs would avoid" {
  game = advised_until(Record { climate: :stormy, year: 1253 }, 8).replay()
  four_pairs = plan(pairs: "2s 2c 7h 7c 8c 8d Qh Qc")
  expect worst_excess(game, advise(game)) > 0
  expect game.refusal(four_pairs) is none and worst_excess(game, four_pairs) <= 0
}

// Whether the page's own warnings say that the year is lost, whatever is released later. Thirst in
// two weeks' time can still be met by a pair.
fn is_warned_of_loss(game: Game, release: Plan) -> Bool {
  warnings = dangers(game, release)
  harms = warnings.count(danger => match danger {
    :flood(_, _) => true
    :thirst(_, week) => week < game.week() + 2
    else => false
  })

  harms >= game.hearts() + Int(game.accepts_amends())
    or warnings.any(danger => danger is :will_overflow(_))
}

// Whether the gates could be loaded from these cards so that the year isn't lost.
fn has_way_out(game: Game, release: Plan, cards: [Card], gates: [Gate]) -> Bool {
  gate = gates.first() else return not is_warned_of_loss(game, release)
  for choice in 0..1 << cards.size {
    var chosen = List<Card>(), rest = List<Card>()
    for position, card in cards {
      if (choice >> position) % 2 == 1 { chosen.push(card) } else { rest.push(card) }
    }

    if not chosen.is_empty() and not gate.accepts(chosen) { continue }
    var larger = copy release
    larger.load(gate, chosen)
    if has_way_out(game, larger, rest, gates[1..]) { return true }
  }

  false
}

// Plays a year, and returns how many of its suggestions were sure to lose it.
fn check_hopeless_weeks(take game: Game, seed: Int) -> Int {
  var rng = random.new(seed), hopeless_weeks = 0
  while game.status() == :playing {
    if is_warned_of_loss(game, advise(game)) {
      expect not has_way_out(game, Plan {}, game.lake(), Gate.all)
      hopeless_weeks += 1
    }

    game.end_week(choose_plan(game, edit rng))
  }

  hopeless_weeks
}

test "a suggestion is sure to lose the year only if every release is" {
  set_time_limit(120s)
  var hopeless_weeks = 0
  for climate in [Climate.stormy, :monsoon] {
    for seed in 1..=30 {
      hopeless_weeks += check_hopeless_weeks(Game(climate, seed), seed)
    }
  }

  expect hopeless_weeks > 0
}

test "the same holds with works, and with two hearts" {
  set_time_limit(120s)
  var hopeless_weeks = 0
  for seed in 1..=27 {
    game = Game(:monsoon, seed, works: numbered_works(seed), first_hearts: 2)
    hopeless_weeks += check_hopeless_weeks(game, seed)
  }

  expect hopeless_weeks > 0
}

test "the same holds for a keeper who could make amends first" {
  set_time_limit(120s)
  var hopeless_weeks = 0
  for seed in 1..=40 {
    game = Game(:monsoon, seed, first_hearts: 2, affords_amends: true)
    hopeless_weeks += check_hopeless_weeks(game, seed)
  }

  expect hopeless_weeks > 0
}

test "every climate can be survived" {
  set_time_limit(120s)
  for climate in Climate.all {
    expect [1, 2, 3].any(seed => play_by_advice(climate, seed).status() == :survived)
  }
}
