// Groups a sheet's rows by sample, and fills in a form for each.
part of sheet

spec fn key_of(row: Row) -> [u8] { phrase.visible_key(row.sample) }

spec fn is_named_by(filled: Form, row: Row) -> Bool {
  filled.sample is some(name) and phrase.visible_key(name) == key_of(row)
}

// The form has these rows and no others, under their first spelling, and on their curve.
spec fn holds_just(filled: Form, rows: [Row], curves: [Frozen<Curve>]) -> Bool {
  named = rows.first_where(row => row.curve is not none)?.curve else 0
  rows.size > 0
    and filled.sample == rows[0].sample
    and filled.measurements == rows.map(row => row.entry)
    and filled.override is none
    and named < curves.size
    and identical(filled.curve, curves[named])
}

// Returns a form for each sample, in order of first appearance. The starting curve comes first.
pub fn Sheet.forms(self, curves: [Frozen<Curve>]) -> List<Form> {
  claim every filled in result {
    holds_just(filled, @rows.filter(row => is_named_by(filled, row)), curves)
  }

  // No row is lost, or given to two samples.
  claim every row in @rows {
    any filled in result { is_named_by(filled, row) }
  }

  claim every row in @rows {
    every at, filled in result {
      every earlier in 0..at {
        not (is_named_by(filled, row) and is_named_by(result[earlier], row))
      }
    }
  }

  groups = @rows.group_by(row => phrase.visible_key(row.sample)).values()
  var forms = List<Form>()
  for at, rows in groups {
    invariant forms.size == at
      and every done, filled in forms { holds_just(filled, groups[done], curves) }

    forms.push(form_for(rows, curves))
  }

  forms
}

fn form_for(rows: [Row], curves: [Frozen<Curve>]) -> Form {
  claim holds_just(result, rows, curves)

  named = rows.first_where(row => row.curve is not none)?.curve
  var filled = Form.new(curves[named else 0])
  filled.apply(:name_sample(rows[0].sample))
  filled.apply(:add_all(rows.map(row => row.entry)))
  filled
}
