import ../records/seasons { all_time }
import ../rules/choices { Measure }

fn printed(amount: u16, per: u16, measure: Measure, rate: Rate) -> Text {
  figure(Score { amount, per }, Choices { measure, span: all_time, rate, minimum: :games_50 })
}

expect printed(12_345, 1, :points, :total) == "12,345"
expect printed(201, 200, :blocks, :per_game) == "1.01"
expect printed(1_999, 100, :points, :per_game) == "20.0"
expect printed(100, 1_200, :blocks, :per_36) == "3.00"
expect printed(2, 3, :threes, :percentage) == "66.7%"
expect printed(0, 80, :threes, :per_game) == "0.00"
