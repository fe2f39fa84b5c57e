import sim
import system { FakeDisk }
import ./fixtures { today }
import ./measurement { Age, Measurement }

with Fs, Disk, FileInfo, FileControl = FakeDisk.new()

// The samples are named S0, S1 and so on, and each uncertainty is 20.
fn run_with(ages: [List<Age>]) -> Run {
  var forms = List<Form>()
  for at, repeats in ages {
    var filled = Form.new(fixtures.zigzag())
    filled.apply(:name_sample("S{at}"))
    for row, age in repeats {
      filled.apply(:add(Measurement { code: "L-{at}-{row}", age, uncertainty: 20 }))
    }

    forms.push(filled)
  }

  Run.new(forms)
}

test "a change to one sample leaves another as it was, and certified" {
  run_as_written()
  var batch = run_with([[2500], [1000, 1200]])
  batch.certify(0, today)
  earlier = batch.samples.map(member => member.form)

  batch.apply(1, each(Change.remove(0), Change.set_override("why"), Change.name_sample("Pit")))
  expect batch.samples[0].form == earlier[0] and batch.samples[0].certified() is not none
  expect batch.samples[1].form != earlier[1]
}

test "rounding is shared, even with a sample that's added later" {
  run_as_written()
  var batch = run_with([[2500], [1000]])
  batch.certify(0, today)
  batch.apply(1, :round_to(:ten))
  batch.add_sample("Ditch", fixtures.zigzag())
  expect batch.samples.all(member => member.form.step is :ten and member.certified() is none)
}

test "certifying together passes by all but the READY samples, and writes those in order" {
  run_as_written()
  var batch = run_with([[900], [], [1000, 1200], [1000, 1200], [2990], [9000], [800], [700, 710]])
  batch.apply(3, :set_override("why"))
  batch.certify(6, today)
  expect batch.count_ready() == 2 and batch.count_left() == 5
  batch.certify_ready(today)
  expect Fs.files.keys() == [6, 0, 7].map(at => "certificates/S{at}.txt")
}

test "whatever the disk does, it stops at the first failure, and what's certified is there" {
  var batch = run_with([[900], [1000], [1100]]), stopped_at = 3
  simulate(() => batch.certify_ready(today) catch stop { stopped_at = stop.at })

  Disk.restart(Sim.below(9))
  for at, member in batch.samples {
    path = "certificates/S{at}.txt"
    expect (member.certified() is not none) == (at < stopped_at)
    if at < stopped_at { expect Fs.files[path].contains("Sample: S{at}\n") }
    if at > stopped_at { expect not Fs.files.has(path) }
  }
}

test "whatever the disk does, a sample is picked up only by its own certificate" {
  var earlier = run_with([[900], [1000], [1100]])
  simulate(() => earlier.certify_ready(today) catch _ {})
  files = copy Fs.files

  var later = run_with([[900], [1001], [1100]])
  simulate(() => later.pick_up_certificates())
  expect Fs.files == files and later.samples[1].certified() is none
  expect later.samples[0].changed_by is none and later.samples[2].changed_by is none
  for at, member in later.samples {
    path = member.certified()?.path else continue
    expect path == "certificates/S{at}.txt" and Fs.files[path].contains("Sample: S{at}\n")
  }
}
