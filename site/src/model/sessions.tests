// Uses every control at random, and compares the page with the plain model after each step.
import random { Rng }
import test_tabs { BrowserTab, css, open_tab }
import ../helpers/reading
import ../helpers/samples { opening_chart }
import ../helpers/steps { feature }
import ../league/archive
import ../records/players { Player }
import ../records/seasons { Span }
import ../rules/choices { Choices, Control, Pick, Records }
import ./comparing { expect_chart, expect_exports, expect_featuring, expect_table, unmarked }
import ./plain_chart { chart_of }
import ./plain_options {
  all_options, changes_in, pick_called, pick_seasons, press_option, with_pick,
}
import ./plain_rules { at_fault }

with test_tabs

data Shown { choices: Choices, length: Int, featured: Text? = none }

// What the editor has asked for so far.
type Editor {
  league: List<Player>,
  shown: Shown,
  earlier: List<Shown> = [],
  later: List<Shown> = [],
  refused: Pick? = none,
}

fn Editor.blockers(self, pick: Pick) -> List<Text> {
  (touched, wanted) = with_pick(@shown.choices, pick)
  at_fault(@league, wanted).filter(control => control != touched).map(control => "{control.name}")
}

fn Editor.move_to(edit self, shown: Shown) {
  if shown == @shown { return }
  @earlier.push(@shown)
  @later.clear()
  @shown = shown
}

fn Editor.ask_for(edit self, pick: Pick) {
  @refused = if @blockers(pick).is_empty() { none } else { pick }
  if @refused is none {
    @move_to(Shown { ..@shown, choices: with_pick(@shown.choices, pick).1 })
  }
}

// She expects just what the button says.
fn Editor.answer_offer(edit self, tab: BrowserTab, button: Str) {
  tab.click(button)
  refused = @refused.take() else panic("there's no offer")
  if button.strip_prefix("Use ") is some(rest) { @ask_for(pick_called(rest.cut(' ').0)) }
  if button.strip_prefix("Change ") is some(changes) {
    var choices = with_pick(@shown.choices, refused).1
    for change in changes_in(changes) { choices = with_pick(choices, change).1 }
    @move_to(Shown { ..@shown, choices })
  }
}

fn Editor.take_a_step(edit self, tab: BrowserTab, edit rng: Rng) {
  if @refused is not none and rng.below(4) > 0 {
    buttons = tab.texts(css(".offer button"))
    return @answer_offer(tab, buttons[rng.below(2) * rng.below(buttons.size)])
  }

  thumbs = @thumbs()
  match rng.below(19) {
    0 | 1 => {
      first = 1951 + rng.below(thumbs.last - 1950)
      tab.type(["From", "First season"][rng.below(2)], "{first}")
      @ask_for(pick_seasons(first, thumbs.last))
    }
    2 | 3 => {
      last = 2026 - rng.below(2027 - thumbs.first)
      tab.type(["To", "Final season"][rng.below(2)], "{last}")
      @ask_for(pick_seasons(thumbs.first, last))
    }
    4 | 5 => {
      length = 5 + 5 * rng.below(3)
      tab.click("Top {length}")
      @move_to(Shown { ..@shown, length })
    }
    6..=8 => if not @later.is_empty() and rng.below(3) > 0 { @redo(tab) } else { @undo(tab) }
    9 if rng.below(2) == 0 => {
      tab.reload()
      self = Editor { league: @league, shown: @shown }
    }
    10 | 11 => {
      // Most of the league is unranked in a short span, so half the time she takes a man near the
      // top.
      near = chart_of(@league, @shown.choices, 30).rows.map(row => unmarked(row.name))
      names = if rng.below(2) == 0 { near } else { @league.map(player => player.name()) }
      name = names[rng.below(names.size)]
      feature(tab, name)
      @move_to(Shown { ..@shown, featured: name })
    }
    12 if @shown.featured is not none => {
      tab.click("Clear")
      @move_to(Shown { ..@shown, featured: none })
    }
    else => {
      // The records have only two of the options, so they'd seldom come up by themselves.
      pick = if rng.below(5) == 0 {
        Pick.records(Records.all[rng.below(2)])
      } else {
        all_options()[rng.below(all_options().size)]
      }

      press_option(tab, pick)
      @ask_for(pick)
    }
  }
}

fn Editor.undo(edit self, tab: BrowserTab) {
  shown = @earlier.pop() else return
  tab.click("Undo")
  @later.push(replace(edit @shown, shown))
  @refused = none
}

fn Editor.redo(edit self, tab: BrowserTab) {
  shown = @later.pop() else return
  tab.click("Redo")
  @earlier.push(replace(edit @shown, shown))
  @refused = none
}

fn Editor.thumbs(self) -> Span {
  if @refused is some(:seasons(span)) { span } else { @shown.choices.span }
}

fn expect_controls(tab: BrowserTab, editor: Editor) {
  (options, texts) = (all_options(), tab.texts(css(".option > span")))
  var locks = List<Text>(), locked = List<Text>(), pressed = List<Text>()
  expect texts.size == options.size
  for i, pick in options {
    blockers = editor.blockers(pick)
    if with_pick(editor.shown.choices, pick).1 == editor.shown.choices { pressed.push(texts[i]) }
    if blockers.is_empty() { continue }
    locked.push(texts[i])
    locks.push("by {blockers.join(", ")}")
  }

  expect tab.texts(css(".option.blocked > span")) == locked
  expect tab.texts(css(".option small")) == locks
  expect reading.pressed(tab) == pressed
  (first, last) = ("{editor.thumbs().first}", "{editor.thumbs().last}")
  expect tab.value("From") == first and tab.value("First season") == first
  expect tab.value("To") == last and tab.value("Final season") == last
  expect tab.is_disabled("Undo") == editor.earlier.is_empty()
  expect tab.is_disabled("Redo") == editor.later.is_empty()
  expect tab.count(css(".offer")) == Int(editor.refused is not none)
  if editor.refused is some(pick) {
    verdict = tab.texts(css(".offer strong"))[0]
    named =
      Control.all.map(control => "{control.name}").filter(name => verdict.contains(" {name} ("))
    expect named == editor.blockers(pick)
  }
}

test "whatever she does, the page shows just what she asked for" {
  set_time_limit(240s)
  var rng = random.new(each(1, 2, 3, 4))
  tab = open_tab("/")
  var editor = Editor {
    league: archive.all_players(),
    shown: Shown { choices: opening_chart, length: 10 },
  }

  for step in 0..70 {
    editor.take_a_step(tab, edit rng)
    shown = editor.shown
    chart = chart_of(editor.league, shown.choices, shown.length, featured: shown.featured)
    expect_chart(tab, chart)
    if step % 5 == 0 { expect_exports(tab, chart) }
    expect_controls(tab, editor)
    expect_featuring(tab, shown.featured, chart)
    expect_table(tab, chart_of(editor.league, shown.choices, editor.league.size))
  }
}
