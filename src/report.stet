// Measures what each model contributes. It only watches the predictor, so its floats can't affect
// the archive.
import unicode
import ./models { Model }
import ./predictor { Predictor }
import ./probability { Bit, Probability, certainty, squash }

// Both are in bits.
type Account {
  alone: F64 = 0.0,  // What the file would cost by this model's predictions, with no mixer.
  saved: F64 = 0.0,  // Its part of what the mixed predictions saved.
}

pub type Report { accounts: List<Account> }
  claim @accounts.size == Model.all.size

pub fn Report.new() -> Report { Report { accounts: List.filled(Model.all.size, Account {}) } }

// Call this before the predictor is told the bit.
pub fn Report.record(edit self, predictor: Predictor, bit: Bit) {
  // The votes add up to the prediction, so its saving is shared in proportion to them. A model that
  // pulled the other way gets a share of the opposite sign. If they cancel, nothing was saved.
  votes = predictor.votes()
  total = votes.sum(vote => Int(vote))
  saving = 1.0 - cost(predictor.probability, bit)
  saving_per_vote = if total == 0 { 0.0 } else { saving / F64(total) }

  for lane, edit account in @accounts {
    account.alone += cost(squash(predictor.inputs[lane]), bit)
    account.saved += saving_per_vote * F64(votes[lane])
  }
}

// The bits of output that it takes to code this one.
fn cost(probability: Probability, bit: Bit) -> F64 {
  chance = if bit == 1 { probability } else { certainty - probability }
  -(F64(chance) / F64(certainty)).log2()
}

fn Account.saved_bytes(self) -> Int {
  (@saved / 8.0).round().to_int() else panic("each bit adds a limited amount")
}

pub fn Report.text(self, file_size: Int, archive_size: Int) -> Text {
  saved = file_size - archive_size
  var rows: List<List<Text>> = [["model", "bits/byte alone", "bytes saved", "of the file"]]
  for model in Model.all {
    account = @accounts[Int(model)]
    alone = if model is :bias { "" } else { per_byte(account.alone, file_size) }
    rows.push(row(model.title, alone, account.saved_bytes(), file_size))
  }

  // What's left is headers, rounding, and the bytes won back by storing a block as it is.
  rows.push(row("format", "", saved - @accounts.sum(account => account.saved_bytes()), file_size))
  rows.push(row("total", per_byte(8.0 * F64(archive_size), file_size), saved, file_size))

  unicode.format_table(rows, [:left, :right, :right, :right])
    + "{file_size.with_commas()} bytes became {archive_size.with_commas()}."
}

fn row(title: Str, bits: Str, saved: Int, file_size: Int) -> List<Text> {
  share = if file_size == 0 { "-" } else { "{(100.0 * F64(saved) / F64(file_size)).to_fixed(1)}%" }
  [title, bits, saved.with_commas(), share]
}

fn per_byte(bits: F64, file_size: Int) -> Text {
  if file_size == 0 { "-" } else { (bits / F64(file_size)).to_fixed(3) }
}
