import widgets/range_slider { Range }
import ../records/seasons { Span, all_time, first_year, last_year }
import ./grip
import ./options { Option, Step }
import ./span_ends { End }
import ./stepping
import ./strip { Strip }
import ./typing

fn decade(start: Int) -> Span {
  Span.between(max(start, first_year), min(start + 9, last_year))
    else panic("the league played then")
}

pub view SeasonsStep() {
  <Step control={:seasons} title="Seasons" hint="Hatching shows where the records run out.">
    <div class="timeline">
      <Strip refused={span_ends.refused}/>
      <Slider/>
    </div>
    <div class="options eras">
      <div class="years" class.refused={span_ends.refused is not none}>
        <YearList end={:first}/>
        "to"
        <YearList end={:last}/>
      </div>
      <Option pick={:seasons(all_time)} text="All time"/>
      for start in 1950..=last_year by 10 {
        <Option pick={:seasons(decade(start))} text="{start}s"/>
      }
      <Option pick={:seasons(Span { first: last_year, last: last_year })} text="Last season"/>
    </div>
  </Step>
}

view Slider() {
  var thumbs = Range { low: span_ends.asked_for.first, high: span_ends.asked_for.last }

  fn place_thumbs() {
    @thumbs = Range { low: span_ends.asked_for.first, high: span_ends.asked_for.last }
  }

  task follow {
    restart on span_ends.asked_for

    place_thumbs()
  }

  <range_slider.Slider
    class="slider"
    aria-label="Span of seasons"
    low_label="First season"
    high_label="Final season"
    min={first_year}
    max={last_year}
    value={edit @thumbs}
    on.input={
      if grip.is_scrolling() {
        place_thumbs()
      } else {
        span_ends.ask_for(@thumbs.low, @thumbs.high)
      }
    }
    on.change={grip.end_unless_held()}
    on.pointerdown={if event.button == 0 { grip.press(event.id) }}
    on.pointerup={grip.release(:pointer(event.id))}
    on.pointercancel={grip.cancel(:pointer(event.id))}
    on.keydown={if grip.can_hold(event.key) { grip.hold(:key_on_thumb(event.key)) }}
    // A Mac sends no keyup for a key that comes up while Command is held.
    on.keyup={
      if event.key == "Meta" { grip.release_keys() } else { grip.release(:key_on_thumb(event.key)) }
    }
    on.focusout={grip.release_keys()}
  />
}

// An open list keeps its keys from the page. So it has every year, even those past the other end,
// and typing one of those can't land on a different one.
view YearList(end: End) {
  live other = end.other().year_in(span_ends.asked_for)

  <select
    aria-label={end.label}
    value={end.year_in(span_ends.asked_for)}
    on.change={span_ends.pick_year(end, value)}
    on.keydown={press_in_list(end, event)}
    on.keyup={if grip.can_hold(event.key) { stepping.release() }}
    on.focusout={
      typing.finish()
      stepping.release()
    }
  >
    for listed in first_year..=last_year {
      <option
        value={listed}
        class.beyond={if end == :first { listed > @other } else { listed < @other }}
      >
        "{listed}"
      </option>
    }
  </select>
}

// Typing and stepping each end the other's drag. Otherwise a fifth digit, which takes back the
// typed year, would take back the steps before it too.
fn press_in_list(end: End, key: KeyEvent) {
  // Some keyboards need Shift for their digits.
  if key.key == "Shift" { return }
  if typing.is_character(key) {
    key.prevent_default()
    stepping.release()
    typing.type_in(end, key.key)
  } else {
    typing.finish()
    stepping.press(end, key)
  }
}
