// Plays whole games on the page, beside a model that shares none of its rules.
import random
import test_tabs { BrowserTab, css, wait }
import ./bars { Bar, Pose }
import ./lock { Lock }
import ./player { open_quietly }
import ./words

with test_tabs

// Most pushes are refused, so `onward` gets a game further in.
type Turn = push(Move) | onward | pull | step_back | again | reload | pin | walk(place: Int)

// What the player did and where it left the bars. Any one of the blockers may tremble.
data Frame { deed: Deed, pose: Pose, has_slid: Bool = false, blockers: List<Bar> = [] }

fn plain_frame(lock: Lock, pose: Pose, deed: Deed) -> Frame {
  :push(move) = deed else {
    hooked = lock.latches.filter(it => pose[it.bar] != (if it.release == :back { 0 } else { 2 }))
    return Frame { deed, pose, blockers: hooked.map(it => Bar(it.bar)) }
  }

  var next = pose, blockers = List<Bar>()
  next[move.bar] = bars.Stop.of(pose[move.bar] + move.way.sign) else return Frame { deed, pose }
  for tooth in lock.teeth {
    (lettered, numbered) = (tooth.crossing.lettered, tooth.crossing.numbered)
    if not tooth.notches[next[lettered]][next[numbered]] {
      blockers.push(lettered + numbered - move.bar)
    }
  }

  has_slid = blockers.is_empty()
  Frame { deed, pose: if has_slid { next } else { pose }, has_slid, blockers }
}

// The places are the start, and then the pins. `held_at` has the stops at which each bar has been
// seen to tremble at a pull.
data Model {
  lock: Lock,
  pose: Pose,
  places: List<Pose>,
  frames: List<Frame> = [],
  steps: List<Move> = [],
  held_at: Map<Int, List<Int>> = Map(),
}

fn Model.act(edit self, deed: Deed) {
  frame = plain_frame(@lock, @pose, deed)
  if deed is :push(move) and frame.has_slid {
    if @steps.last() == move.reversed() { _ = @steps.pop() } else { @steps.push(move) }
  }

  @pose = frame.pose
  if @frames.last() != frame { @frames.push(frame) }
}

// A push is sure if its bar has stood at the new stop with each bar that it crosses where that is.
fn Model.sure_push(self, pose: Pose, move: Move) -> Pose? {
  var next = pose
  next[move.bar] = try bars.Stop.of(pose[move.bar] + move.way.sign)
  stood = [@places[0]] + @frames.map(frame => frame.pose)
  for other in 0..12 {
    if (other < 6) == (move.bar < 6) { continue }
    if not stood.any(it => it[move.bar] == next[move.bar] and it[other] == next[other]) {
      return none
    }
  }

  next
}

fn Model.distance(self, place: Pose) -> Int {
  var reached = Set.of([@pose]), distance = 0
  while not reached.has(place) {
    for pose in reached.keys() {
      reached.extend(bars.all_moves.filter_map(move => @sure_push(pose, move)))
    }

    distance += 1
  }

  distance
}

// Once a bar has trembled at either end, its mark is the truth. Until then, only the middle is
// known.
fn Model.drawer_chalk(self) -> Text {
  holders = plain_frame(@lock, @pose, :pull).blockers
  var chalked = List<Text>()
  for bar in 0..6 {
    stops = @held_at.get(bar) else continue
    truth = if holders.has(bar) { "stopped" } else { "sure" }
    is_known = @pose[bar] == 1 or stops.any(stop => stop != 1)
    chalked.push("{bars.name(bar)} {if is_known { truth } else { "untried" }}")
  }

  chalked.join(", ")
}

// Any shortest way will do, so this follows the one that the page takes.
fn walk_on_both(tab: BrowserTab, edit model: Model, place: Int) {
  tab.click(css(".places li:nth-child({place + 1}) .place"))
  for left in reverse 0..model.distance(model.places[place]) {
    said = player.report(tab)
    move = bars.all_moves.first_where(it => if left == 0 {
      said.starts_with("Back at") and model.sure_push(model.pose, it) == model.places[place]
    } else {
      said == words.describe(:slid(it)) and model.sure_push(model.pose, it) is not none
    })

    model.act(:push(move else panic("that isn't a sure push: {said}")))
    expect model.distance(model.places[place]) == left
    wait(260ms)
  }
}

fn expect_shown(tab: BrowserTab, frame: Frame, reads_stops: Bool, may_have_walked: Bool = false) {
  if reads_stops {
    expect player.drawn_stops(tab) == frame.pose.map(stop => "{stop}").join("")
  }

  if frame.deed is :push(move) {
    sliding = "Bar {bars.name(move.bar)} slides {words.direction(move)}."
    said = player.report(tab)
    expect (said == sliding or (may_have_walked and said.starts_with("Back at"))) == frame.has_slid
  }

  lit = css(".blocker:has(.bar-end)")
  expect tab.count(lit) == min(frame.blockers.size, 1)
  expect frame.blockers.is_empty()
    or frame.blockers.any(bar => tab.attribute(lit, "data-name") == bars.name(bar))
}

fn act_on_both(tab: BrowserTab, edit model: Model, deed: Deed) {
  if deed is :push(move) { player.push(tab, move) } else { tab.click("Pull the drawer") }
  model.act(deed)
  if deed != :pull { return }
  said = player.report(tab)
  for bar in 0..6 {
    if said.ends_with("Bar {bars.name(bar)} trembles.") {
      model.held_at.get_or_insert(bar, []).push(model.pose[bar])
    }
  }
}

fn way_in(model: Model) -> List<Move> {
  solver.shortest_way(model.lock, model.pose) else panic("the box is jammed")
}

// Reading where the bars are drawn needs Chromium, which is too slow for many games.
fn check_game(design: Design, turns: [Turn], reads_stops: Bool = false) {
  made = maker.build(design)
  var model = Model { lock: made.lock, pose: made.start(), places: [made.start()] }
  tab = open_quietly("/?box={design.code()}")
  for turn in turns {
    next = way_in(model).first() else break
    match turn {
      :push(move) => act_on_both(tab, edit model, :push(move))
      :onward => act_on_both(tab, edit model, :push(next))
      :pull => act_on_both(tab, edit model, :pull)
      :again => act_on_both(tab, edit model, model.frames.last()?.deed else :pull)
      :reload => tab.reload()
      :walk(place) => walk_on_both(tab, edit model, place % model.places.size)
      :pin => if model.places.size <= 5 and not model.places.has(model.pose) {
        tab.click("Pin this position")
        model.places.push(model.pose)
      }
      :step_back => if model.steps.last() is some(move) {
        tab.click("Step back")
        model.act(:push(move.reversed()))
      }
    }

    expect tab.is_disabled("Step back") == model.steps.is_empty()
    expect tab.texts(css(".place small"))
      == model.places.map(it => words.distance(model.distance(it)))
    expect tab.count(css(".bar-end [data-forecast=sure]"))
      == bars.all_moves.count(move => model.sure_push(model.pose, move) is not none)
    expect player.drawer_chalk(tab) == model.drawer_chalk()

    if model.frames.last() is some(frame) {
      expect_shown(tab, frame, reads_stops, may_have_walked: turn is :walk(_) | :pin)
    }
  }

  for move in way_in(model) { act_on_both(tab, edit model, :push(move)) }
  act_on_both(tab, edit model, :pull)
  tab.reload()
  expect tab.attribute("Replay", "max") == "{model.frames.size}"
  for i, frame in model.frames {
    tab.type("Replay", "{i + 1}")
    expect_shown(tab, frame, reads_stops)
  }
}

test "a game that goes over its own tracks is saved and replayed as it was played" {
  set_time_limit(120s)
  knock = Turn.push(Move { bar: 5, way: :back })
  turns = [knock, :again, :onward, :again, :step_back, knock, :onward, :reload, :step_back, :again]
  check_game(first_design, turns, reads_stops: true)
}

// A game takes seconds, so this has a few seeds and not hundreds of generated inputs.
test "a random game is drawn, saved and replayed as it was played" {
  set_time_limit(120s)
  chosen = Design { grade: each(Grade.all), number: each(2, 3) }
  var rng = random.stream(chosen.number, Int(chosen.grade))
  turns = List.filled_by(30, _ => {
    push = Turn.push(bars.all_moves[rng.below(bars.all_moves.size)])
    kinds = [push, push, push, :onward, :onward, :pull, :step_back, :again, :reload]
    kinds[rng.below(kinds.size)]
  })

  check_game(chosen, turns)
}

test "a random game with pins and walks is chalked, measured and replayed as it was played" {
  set_time_limit(120s)
  chosen = Design { grade: each(Grade.journeyman, Grade.master), number: 4 }
  var rng = random.stream(chosen.number, Int(chosen.grade)), turns = List<Turn>()
  for round in 0..4 {
    for _ in 0..3 {
      turns.extend([:onward, :push(bars.all_moves[rng.below(bars.all_moves.size)])])
    }

    turns.extend([:pin, :onward, :walk(rng.below(round + 2))])
  }

  check_game(chosen, turns)
}
