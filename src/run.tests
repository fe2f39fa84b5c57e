import system { FakeDisk }
import ./measurement { Age, Measurement }
import ./samples

with Fs, Disk, FileInfo, FileControl = FakeDisk.new()

const today = Date.of(2027, 1, 8) else panic("that's a date")

// The samples are named S0, S1 and so on, and each uncertainty is 20.
fn run_with(ages: [List<Age>]) -> Run {
  var forms = List<Form>()
  for at, repeats in ages {
    var filled = Form.new(samples.zigzag())
    filled.apply(:name_sample("S{at}"))
    for row, age in repeats {
      filled.apply(:add(Measurement { code: "L-{at}-{row}", age, uncertainty: 20 }))
    }

    forms.push(filled)
  }

  Run.new(forms)
}

test "a change to one sample leaves another as it was, and certified" {
  run_as_written()
  var batch = run_with([[2500], [1000, 1200]])
  batch.certify(0, today)
  earlier = batch.samples.map(member => member.form)

  batch.apply(1, each(Change.remove(0), Change.set_override("why"), Change.name_sample("Pit")))
  expect batch.samples[0].form == earlier[0] and batch.samples[0].certified is not none
  expect batch.samples[1].form != earlier[1]
}

test "rounding is shared, even with a sample that's added later" {
  run_as_written()
  var batch = run_with([[2500], [1000]])
  batch.certify(0, today)
  batch.apply(1, :round_to(:ten))
  batch.add_sample("Ditch", samples.zigzag())
  expect batch.samples.all(member => member.form.step is :ten and member.certified is none)
}
