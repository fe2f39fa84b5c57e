import ./calendar { Step }
import ./curve_file
import ./drawn
import ./fixtures { exclude, form_for, form_with }
import ./made_up
import ./measurement { Age, Uncertainty }
import ./model { Job }

fn text_of(filled: Form) -> Text { lines(filled, fixtures.today).join("\n") }

// These ranges and percentages were also worked out separately, in Python.
test "a certificate has the ranges, the exclusions and the curve" {
  var filled = form_with([(2490, 20), (2900, 20), (2510, 20)])
  exclude(edit filled, 1, "rootlets")
  expect text_of(filled) == """
    RADIOCARBON DATING CERTIFICATE

    Sample: Hearth 3
    Issued: 2027-01-08 (UTC)

    Calendar ranges
      At least 95.4% probability:
         29.3%  740–695 cal BC
         44.3%  585–515 cal BC
         22.6%  420–380 cal BC
      At least 68.3% probability:
         22.8%  730–705 cal BC
         35.2%  570–530 cal BC
         17.8%  410–390 cal BC
      Ranges are rounded outward to 5 years.

    Measurements used
      Lab-1: 2490 ± 20 BP
      Lab-3: 2510 ± 20 BP

    Measurements excluded
      Lab-2: 2900 ± 20 BP. Reason: rootlets

    Agreement (Ward and Wilson's test, at 5%)
      The repeats agree.
      T = 0.50 ≤ 3.84, df 1
      Age calibrated: 2500 ± 14.1 BP

    Curve
      zigzag.14c
      Covers 1051 BC to AD 1950
      Its heading: Zigzag
      SHA-256 8d9569b4d9bfb658d675053c7ce6032d7b64048562a576786467c585a25407c0
    """
}

test "there's no certificate without a result and a name" {
  expect text_of(form_with([])) fails Refusal.no_measurements
  expect text_of(form_with([(2500, 20), (2900, 20)])) fails Refusal.disagreement

  var unnamed = Form.new(fixtures.zigzag())
  unnamed.apply(:add(Measurement { code: "A", age: 2500, uncertainty: 20 }))
  expect text_of(unnamed) fails Refusal.unnamed
}

test "an override is announced, with its reason" {
  var filled = form_with([(1000, 10), (1200, 10)])
  filled.apply(:set_override("the client asked"))
  text = text_of(filled)
  expect text.lines()[2] == "*** FAILED AGREEMENT TEST: the measurements were averaged anyway ***"
  expect text.contains("T = 200.00 > 3.84, df 1\n  Reason: the client asked\n")
  expect text.contains("multiplied by 14.14") and text.contains("Age calibrated: 1100 ± 100 BP")
}

test "a result at an end of the curve is incomplete, and its range is open" {
  older = text_of(form_with([(2990, 30)]))
  expect older.lines()[2] == "*** INCOMPLETE: this result runs off the end of the curve ***"
  expect older.contains("The sample may be older than 1051 BC, where the curve ends.")
  expect older.contains("1055–1000 cal BC or earlier")

  younger = text_of(form_with([(10, 30)]))
  expect younger.contains("younger than AD 1950") and younger.contains("–1950 or later")
}

test "an age that's off the curve is certified with no range" {
  text = text_of(form_with([(9000, 30)]))
  expect text.contains("*** INCOMPLETE") and text.contains("No range can be given.")
  expect not text.contains("cal BC")
}

// Rounding errors in the curve once split this plateau into seven ranges.
test "the years of a plateau are all in or all out" {
  plateau = curve_file.parse("plateau", "1000,2900,12\n600,2500,12\n300,2500,12\n0,2200,12")
  var filled = form_with([(2561, 68)])
  filled.apply(:round_to(:one))
  filled.apply(:choose_curve(Frozen.of(plateau)))
  expect text_of(filled).contains("68.3% probability:\n     82.8%  cal AD 1228–1650\n  Ranges")
}

test "a made-up curve is announced, with its recipe" {
  var filled = form_with([(2500, 20)])
  filled.apply(:choose_curve(Frozen.of(made_up.wiggly.curve("Wiggles"))))
  text = text_of(filled)
  expect text.lines()[2] == "*** MADE-UP CURVE: these are not real dates ***"
  expect text.contains("Wiggle height 110, wiggle length 310, uncertainty 12")
}

test "no range around the turn of the era names a year zero" {
  var filled = form_with([(each(1915..1985), 1)])
  filled.apply(:round_to(each(:one, :five, :ten)))
  text = text_of(filled)
  expect not [" 0 cal", "–0 cal", " 0–", "AD 0", "–0\n"].any(zero => text.contains(zero))
}

test "from a curve's file and measurements to a certificate, it agrees with the model" (seed: u64) {
  (step, years) = each((Step.one, 1), (Step.five, 5), (Step.ten, 10))
  job = Job { ..drawn.job(seed), step: years }
  filled = form_for(job, step)
  if job.has_result() {
    job.expect_certificate(text_of(filled))
  } else {
    expect text_of(filled) fails refused
      and refused == if job.disagrees() { Refusal.disagreement } else { Refusal.no_measurements }
  }
}

// Otherwise the tests above could pass without having tried them.
test "the drawn jobs have every kind of result" {
  var texts = List<Text>()
  for seed in 0..100 {
    texts.push(text_of(form_for(drawn.job(u64(seed)), :five)) catch _ { "refused" })
  }

  kinds = [
    "refused", "*** FAILED", "Reason: reason", "No range", "or earlier", "or later", "BC – cal AD",
  ]
  for kind in kinds { expect texts.any(text => text.contains(kind)) }
  expect texts.count(text => text.contains("95.4%") and not text.contains("INCOMPLETE")) >= 25
  expect texts.count(text => text.count("%  ") > 6) >= 10
}

fn text_on(curve_text: Str, age: Age, uncertainty: Uncertainty) -> Text {
  var filled = form_with([(age, uncertainty)])
  filled.apply(:round_to(:one))
  filled.apply(:choose_curve(Frozen.of(curve_file.parse("line", curve_text))))
  text_of(filled)
}

test "an age that's exactly three standard deviations from an end is incomplete" {
  expect text_on("1000,1000,0\n0,0,0", 946, 18).contains("*** INCOMPLETE")
}

test "on a straight curve, a range reaches as far on each side" {
  text = text_on("33770,33792,20\n31770,31748,20", 32_770, 106)
  expect text.contains("30927–30715 cal BC")
}
