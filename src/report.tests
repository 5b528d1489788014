import ./coder { Encoder }
import ./samples { noise, prose }

// Returns the report, and the size that the coder really wrote.
fn measure(text: [u8]) -> (Report, Int) {
  var predictor = Predictor(1 << 20), encoder = Encoder(), report = Report()
  for byte in text {
    for shift in reverse 0..8 {
      bit = Int(byte >> shift) & 1
      report.record(predictor, bit)
      encoder.encode(bit, predictor.probability)
      predictor.update(bit)
    }
  }

  (report, encoder.finish().size)
}

fn Report.best_alone(self) -> Model {
  Model.all.min_by(model => @accounts[Int(model)].alone) else panic("there are models")
}

test "the models' parts add up to what the coder really saved" {
  text = each(prose(4000), noise(2000), List.filled(2000, u8(0)), noise(1000) + noise(1000))
  (report, coded_size) = measure(text)
  credited = report.accounts.sum(account => account.saved) / 8.0

  // The coder ends with four bytes, which hold up to one byte's worth of information.
  expect 3.0 <= credited - F64(text.size - coded_size) <= 4.1
}

test "a model that never has an opinion saves nothing, and alone costs 8 bits a byte" {
  (report, _) = measure(prose(500).replace("\n", " "))
  expect report.accounts[Int(Model.above)] == Account { alone: 4000.0, saved: 0.0 }
}

test "a long repeat is credited to the match" {
  (report, _) = measure(noise(3000) + noise(3000))
  expect report.best_alone() == :longest_match
  expect report.accounts.find_max_by(account => account.saved) == Int(Model.longest_match)
}

test "the table's rows add up to its total" {
  var report = Report()
  report.accounts[Int(Model.order_0)] = Account { alone: 36_000.0, saved: -800.0 }
  report.accounts[Int(Model.word)] = Account { alone: 20_000.0, saved: 61_120.0 }
  lines = report.text(10_000, 2500).lines().map(line => line.words().list().join(" "))
  expect lines.has("order 0 3.600 -100 -1.0%") and lines.has("word 2.000 7,640 76.4%")
  expect lines.last_items(3)
    == ["format -40 -0.4%", "total 2.000 7,500 75.0%", "10,000 bytes became 2,500."]
}
