fn drift_of(take given: List<Grade>) -> Text? {
  sample = SampleTally { name: "News", reference: :fair, times_out: 1, given }
  drift(sample).map(warning => Text(warning))
}

expect drift_of([:good, :prime, :fair]) == "Mostly graded higher"
expect drift_of([:poor, :poor, :good]) == "Mostly graded lower"
expect drift_of([:poor, :poor, :good, :good]) is none
expect drift_of([:fair, :fair, :fair]) is none
expect drift_of([:poor, :poor]) is none
