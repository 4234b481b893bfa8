// Compares the reports with those of a prompter, who knows where the performer really is.
//
// Every symbol is different, and each mistake is followed by a clean run, so the follower has the
// evidence to agree exactly. Timing is generated, and may mislead.

import follow { Repeat, Script }
import ./fixtures { cues_at, noise, numbered }
import ./performer { Performer, Prompt }

const size = 120
const clean_run = 10

type Place = Int where 0 <= it < size - clean_run
type Count = Int where 1 <= it <= 3

type Action =
  | go_on(Count)
  | take_repeat(u8)     // Goes on to the end of a repeat that's ahead, and takes it.
  | jump_to_repeat(u8)  // Jumps to the start of a repeat, whether or not it's been finished.
  | jump(Place)
  | jump_after_aside(Place)
  | leave_out(Bool)  // One symbol or two.
  | go_back(Count)
  | wrong
  | extra
  | aside(u8)  // Comes back at the same place, or up to three symbols further on.

type Prompter {
  script: Script<Int>,
  gaps: List<u16>,
  position: Int = 0,
  now: Duration = 0s,
  heard: List<(Int, Duration)> = [],
  prompts: List<Prompt> = [],

  // For each symbol, how many repeats have been taken around it.
  repeats_taken: List<Int> = List.filled(size, 0),
}

fn Prompter.hear(edit self, symbol: Int) {
  @now += 1ms + if @gaps.is_empty() { 1s } else { Int(@gaps[@heard.size % @gaps.size]) * 1ms }
  @heard.push((symbol, @now))
}

// Performs the next symbol, which is observed as `symbol`.
fn Prompter.perform(edit self, symbol: Int) {
  @hear(symbol)
  for at in 0..=@position {
    if not @script.cues.any(cue => cue.at == at) { continue }
    pass = 1 + @repeats_taken[at]
    earlier = @prompts.filter(prompt => prompt.at == at and prompt.pass == pass)
    if at < @position and earlier.is_empty() {
      @prompts.push(Prompt { at, pass, performed_at: none })
    } else if at == @position and earlier.all(prompt => prompt.performed_at is none) {
      @prompts.push(Prompt { at, pass, performed_at: @now })
    }
  }

  @position += 1
}

fn Prompter.perform_until(edit self, end: Int) {
  while @position < end { @perform(@position) }
}

fn Prompter.begin_pass(edit self, repeat: Repeat) {
  for at in repeat.from..repeat.to { @repeats_taken[at] += 1 }
  @position = repeat.from
}

// Near the end of a repeat, slips can add up to taking it. So mistakes are made away from those.
fn Prompter.is_near_a_turn(self) -> Bool {
  @script.repeats.any(repeat => (repeat.to - @position).abs() <= 6)
}

fn Prompter.jump(edit self, to: Int) {
  // A short way back is a slip, or can be taken for an extra symbol and a slip.
  if @position - 6 <= to <= @position { return }

  finished = @script.repeats.filter(repeat => repeat.from <= to and repeat.to <= @position)
  qualified = finished.filter(repeat => (repeat.to - to) * 2 > repeat.to - repeat.from)
  if qualified.max_by(repeat => (repeat.from, repeat.to)) is some(repeat) { @begin_pass(repeat) }
  @position = to
}

fn Prompter.act(edit self, action: Action) {
  repeats = copy @script.repeats
  if @position > size - clean_run - 3 and action is not (:jump(_) | :jump_to_repeat(_)) { return }
  if @is_near_a_turn() and action is not (:go_on(_) | :take_repeat(_)) { return }

  match action {
    :go_on(count) => @perform_until(@position + count)
    :take_repeat(pick) => {
      ahead = repeats.filter(repeat => repeat.to >= @position)
      if ahead.is_empty() { return }
      repeat = ahead[Int(pick) % ahead.size]
      @perform_until(repeat.to)
      @begin_pass(repeat)
    }
    :jump_to_repeat(pick) => if not repeats.is_empty() {
      @jump(repeats[Int(pick) % repeats.size].from)
    }
    :jump(to) => @jump(to)
    :jump_after_aside(to) => {
      for _ in 0..8 { @hear(noise) }
      @jump(to)
    }
    :leave_out(is_two) => @position += 1 + Int(is_two)
    :go_back(count) => @position -= min(count, @position)
    :wrong => @perform(noise)
    :extra => @hear(noise)
    :aside(pick) => {
      for _ in 0..8 { @hear(noise) }
      @position += Int(pick) % 4
    }
  }

  @perform_until(min(@position + clean_run, size))
}

type Actions = List<Action> where it.size <= 12
type Passages = List<(Place, Place)> where it.size <= 4

test "the cues that fire, those that are skipped and their passes are the prompter's" (
  cue_spacing: Count,
  passages: Passages,
  gaps: List<u16>,
  actions: Actions,
) {
  symbols = numbered(size)
  script = Script<Int> {
    symbols,
    cues: cues_at(symbols.filter(at => at % cue_spacing == 0)),
    repeats: passages.map(((a, b)) => Repeat { from: min(a, b), to: max(a, b) + 1 }),
  }

  var prompter = Prompter { script, gaps }
  for action in actions { prompter.act(action) }

  var performer = Performer(script), position = 0, due = List<Int>(), skipped = List<Int>()
  for (symbol, now) in prompter.heard {
    update = performer.play(symbol, now - performer.now)
    position = update.position
    due.append(update.due().map(cue => cue.at))
    skipped.append(update.skipped().map(cue => cue.at))
  }

  expect position == prompter.position
  expect performer.prompts == prompter.prompts
  expect due
    == prompter.prompts.filter(prompt => prompt.performed_at is not none).map(prompt => prompt.at)
  expect skipped
    == prompter.prompts.filter(prompt => prompt.performed_at is none).map(prompt => prompt.at)
}
