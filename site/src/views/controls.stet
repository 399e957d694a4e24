import ../rules/choices { Measure, Minimum, Rate, Records }
import ./options { Option, Step }

pub view MeasureStep() {
  <Step control={:measure} title="Measure" hint="What are you ranking?">
    <div class="options measures">
      for measure in Measure.all { <Option pick={:measure(measure)} text={measure.label}/> }
    </div>
  </Step>
}

pub view RateStep() {
  <Step control={:rate} title="Rate" hint="A rate is always one summed total over another.">
    <div class="options rates">
      for rate in Rate.all { <Option pick={:rate(rate)} text={rate.label}/> }
    </div>
  </Step>
}

pub view MinimumStep() {
  <Step control={:minimum} title="Minimum" hint="What it takes to qualify, within those seasons.">
    <div class="options minimums">
      for minimum in Minimum.all {
        <Option pick={:minimum(minimum)} text={minimum.label()}/>
      }
    </div>
  </Step>
}

pub view RecordsStep() {
  <Step
    control={:records}
    title="Records"
    hint="If a season has no record, leave the man out, or rank him on his other seasons."
  >
    <div class="options records">
      for records in Records.all { <Option pick={:records(records)} text={records.label}/> }
    </div>
  </Step>
}
