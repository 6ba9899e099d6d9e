import locale
import ../rules/field { Field }
import ./field_map { FieldMap }

// A map of the field with the grass that's sown in each plot.
pub view FieldPlan(field: Field) {
  live singles = List
    .filled_by(field.grasses.size, grass => grass)
    .filter(grass => field.plots_of(grass).size == 1)

  <p id="plan-summary" class="muted">
    "{field.grasses.size} grasses in {field.plots.size} plots."
    // A name that appears only once is often a misspelling.
    if 1 <= @singles.size <= 5 {
      " There's only one plot of {locale.list(@singles.map(grass => field.grasses[grass]))}."
    }
  </p>
  <FieldMap field={field} label="The layout" class="roomy">
    view tile(plot) {
      <div class="tile sown">
        <small>"{plot.number()}"</small><span>{field.grasses[plot.grass]}</span>
      </div>
    }
  </FieldMap>
}
